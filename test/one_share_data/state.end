
913929462 16268 9 6 14979
