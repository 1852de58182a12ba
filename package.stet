stet 55 sha384:26ddffcae810c9e652173bd82c143449b901fbec22662ef3d37be99e9c436ea6b13803723d2f2c6d0cbd96cded67af8a

// The program only reads standard input and prints: it has no files, hosts or other programs.
limits src/main.stet
  may run nothing
