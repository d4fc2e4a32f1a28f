# baked
Bakes a game's sprites, sounds and animations into one block that C++ reads in place, and verifies untrusted blocks before the game touches them.
