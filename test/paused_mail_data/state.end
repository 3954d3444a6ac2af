
1604841663 25014 41 2 5233
