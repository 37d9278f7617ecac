# pagetable
An inverted page table: one hashed table with an entry for each frame of simulated physical memory.
