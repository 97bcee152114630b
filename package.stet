stet 55 sha384:26ddffcae810c9e652173bd82c143449b901fbec22662ef3d37be99e9c436ea6b13803723d2f2c6d0cbd96cded67af8a

// All that this program may access. If its code needs more, stet check says what to add.
limits src/main.stet
  may listen on $--listen

  // The club can ask the weather nothing, even by way of the sky. It leaves that to each pilot,
  // where pilot_proofs.stet shows that the hidden map isn't given away.
  only src/nature/, src/pilot, src/view may use src/nature/weather.stet
  only src/nature/ may use src/nature/sky.stet except src/nature/sky.Sky.new, src/nature/sky.Sky.advance

// This folder can't import the rest of the program, so a stork can't look up the valley's fields.
// A proof wouldn't notice that, since the valley is a constant.
folder src/nature trusted
