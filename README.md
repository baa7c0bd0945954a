# Notices That Shrink Themselves

`shrink` reads a notice, and prints the most informative version that fits each channel's limit.
