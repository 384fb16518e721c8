stet 55 sha384:26ddffcae810c9e652173bd82c143449b901fbec22662ef3d37be99e9c436ea6b13803723d2f2c6d0cbd96cded67af8a

// The program may reach no hosts or other programs, and no file but the one that it's told to save.
limits src/main.stet
  may edit $--touchstone
  may run nothing
