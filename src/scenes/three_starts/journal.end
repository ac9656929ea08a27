
967408041 728 9 4 419

