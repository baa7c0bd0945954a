[2: Tri-County Food Bank:] Free {4: groceries | 3: food} [3: for anyone who needs them,] \
{3: this Saturday, January 9 | 1: Sat 1/9}, 10am-1pm, at Grace Hall, 40 Elm St. \
[9: {3: No ID or proof of income needed. | 1: No ID needed.}]

[4: We have bread, [1: eggs], [2: milk], [3: [1: fresh] fruit].]
[5 #bus: Bus 12 stops outside.] [6 needs #bus: Ask us for a free ride home.]
[2: Bring a bag[1: , if you can].]
[4: Questions? Call 555-0142. | 3: Info: 555-0142]
