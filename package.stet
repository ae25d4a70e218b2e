stet 55 sha384:26ddffcae810c9e652173bd82c143449b901fbec22662ef3d37be99e9c436ea6b13803723d2f2c6d0cbd96cded67af8a

// All that this program may access. If its code needs more, stet check says what to add.
limits src/main.stet
  may read args
  // Several pictures are saved beside --out, and a limit can't name the folder that it's in.
  // The claims in src/command/ and src/files/ say what each command reads and writes.
  may edit anything
  only src/files/ may use files
  only src/files/links, src/files/packet_files, src/files/picture_files may use system.any_path
  only src/command/, src/files/ may use src/files/
  only src/main, src/command/ may use src/command/
