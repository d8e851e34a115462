# groupfs

A concurrent file system on a simulated device, with independent allocation groups and a lock for
each directory. SPEC.md describes it, and NOTES.md has the rules that it must keep.
