// Keeps the last moments of a game's object changes in fixed memory, and saves them as clips.
