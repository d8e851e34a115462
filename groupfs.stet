// A file system on a simulated device, which many threads can use at once.

pub module
