// A map of a process's memory regions, which decides what each faulting address ought to mean.

pub module
