stet 55 sha384:26ddffcae810c9e652173bd82c143449b901fbec22662ef3d37be99e9c436ea6b13803723d2f2c6d0cbd96cded67af8a

// The journal goes beside the array, which may be in any folder, and no list can say that.
limits src/main.stet
  may edit anything
  only src/array_file, src/engine, src/journal, src/npy_file, src/store may use files
  only src/journal may use system.any_path
