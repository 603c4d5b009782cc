stet 55 sha384:26ddffcae810c9e652173bd82c143449b901fbec22662ef3d37be99e9c436ea6b13803723d2f2c6d0cbd96cded67af8a

// All that this program may access. If its code needs more, stet check says what to add.
limits src/main.stet
  // The rules name the folders, and a link in one may lead anywhere.
  may read anything
  may edit $--out, $--record
  only src/output, src/recording, src/turns may use files except files.read
  only src/inputs, src/output, src/places, src/recording, src/scan, src/turns may use files.read
