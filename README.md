# Goal seek by callback

A TCP server that finds the input that gives a wanted result. The formula stays with the caller: the server sends inputs to try, and the caller sends back their results.
