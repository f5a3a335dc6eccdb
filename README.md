# Is This Board Ready

A UDP server that tells a moisture meter when a reclaimed board will be dry enough.
