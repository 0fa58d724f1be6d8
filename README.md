# thinwire
Codes a tiny camera's raw color mosaic line by line, and adjusts its error so that a fixed-rate cable's buffer can never overflow.
