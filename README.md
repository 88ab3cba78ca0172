# replay
Keeps the last moments of a game's object changes in fixed memory, for a game in C++.
