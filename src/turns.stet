// Uploads take turns to be read and scored, since that needs many times a file's size in memory.
