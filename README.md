# Winter Spare Parts Cards

Writes a card for each vital machine, showing where a replacement for every part can be found.
