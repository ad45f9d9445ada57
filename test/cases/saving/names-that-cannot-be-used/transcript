>>> load
Say which file, as in: load valleys.txt

>>> SAVE 
Say which file, as in: save valleys.txt

>>> load games
Can't load games: it's a folder.

>>> save games
Can't save games: it's a folder.

>>> save games
Can't save games: it's a folder.

>>> load gone
Can't load gone: there's no such file or folder.

>>> save gone/w
Can't save gone/w: there's no such file or folder.

>>> save games/old.txt/w
Can't save games/old.txt/w: there's no such file or folder.

>>> save w/
Can't save w/: that isn't a name that a file can have.

>>> save .
Can't save .: that isn't a name that a file can have.

>>> load w
Can't load w: there's no such file or folder.

>>> save games/old.txt
Can't save games/old.txt: it already exists. Save again to replace it.

>>> save games/new.txt
Saved 8 valleys to games/new.txt.

