# regionmap
A map of a process's memory regions, for an emulator. It splits, joins, moves and grows them, and decides what each faulting address ought to mean.
