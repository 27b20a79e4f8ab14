# Reviews

## 2027-01-08, of commit 3ff86ae

### Bugs, worst first

1. **The cook burns a good dish that he's called to, and turns the flame up as it burns.**
   - **Input.** Open the page and press once on the near right corner of the steel. Leave the flame on Medium. After 20 seconds press C. After 60 more, press on that corner again. The dish is now worth three or four stars, with Browning about 70 and under a tenth of it to pick out. Press C, and wait.
   - **Right answer.** He serves something about as good as he was given, and doesn't raise the heat under food that's burning. README.md says that he "takes over the dish as it is", and no owner would want a call for help to ruin it.
   - **What it did.** He cooked it for 80 more seconds. Browning was falling when he turned the flame to High, in his 62nd. In Chromium, four tries out of four ended with one star, 31 to 34 points, and 265 to 281 g of the 465 g in the Burnt saucer. On the rules alone, 20 layouts out of 20 went from 64 to 82 points at the call to 30 to 37 on the plate. A dish that had cooked on High for 45 seconds went from 62 points to 9.

2. **On a small phone, the ticket covers part of the hint, or the Sound button is cut off.** The last closing note had some of this, and it's still there.
   - **Input.** Open the page with a touch screen, in a window of 802 by 293 or 568 by 270, which is a phone on its side with the browser's bars showing. Tap the griddle. Or open it at 320 by 454, 375 by 500 or 414 by 568.
   - **Right answer.** Nothing overlaps, as the gravy ticket asked ("let nothing overlap"), and each button is whole.
   - **What it did.** In the first two, the hint runs 6 to 9 pixels onto the steel, and the ticket hides the lower part of "a beat later." At 658 by 320 and 667 by 331 they overlap by 2 to 4 pixels. In the last three, 4 to 10 of the Sound button's 44 pixels are off the screen. Everything can still be pressed.

3. **The cook lights a flame that the player turned off, and to High.**
   - **Input.** Open the page, click Off after five seconds, and wait.
   - **Right answer.** README.md says that he "lights a flame that's off to Medium, and only as he's called", so it stays off. If "he doesn't hurry to light it" means that he does so later, README.md should say when, and to what.
   - **What it did.** The flame went from Off to High in his 62nd second. README.md never says that he uses High.

### For the owner to decide

- **Gravy in a tasted piece still counts as "In the food".** README.md already asks about this. It changes no mark.
- **A small piece can brown while it's nearly all on top of others.** Of 5,402 sightings of a piece on the steel in the cook's dishes, four were over three quarters on others, and the worst was 87%. README.md allows this, and it's too rare to move a mark.

### What was tried, and held

- **On the rules, built natively.** The untouched cook earned four stars or more on all 633 orders of 202 games, and on 30 Dry orders with three tastes each. In 400 tries, 20 seconds of drumming on either stack left at least 91% of the roti small enough. Thirty random games of about eight minutes used every command. Food and gravy added up on each tick, nothing was found lying off the steel, and nothing panicked.
- **On the built page, in Chromium.** The ticket added up after each of 800 random moves and keys. Also tried were a fourth taste, clicks on disabled buttons, keys after the focused button had gone, Caps Lock and Ctrl, a held Enter, double clicks on "Plate it" and "Next order", and letting go of a drag over a button. A dish of 991 pieces with six ladles took 10 ms a frame, apart from the GPU's work. The layout was measured in 49 sizes of window, with a mouse and with a touch screen, and in a few more for phones.
- **Not tried:** a real GPU, a real phone, another browser, or listening to the sound.

### Slips that the proofs allow

The program has none of these faults. Each was planted in a copy, where all 152 claims were still proved. The tests weren't run on those copies.

- "Plate it" pours a ladle and takes a taste before it serves.
- "Taste" takes nothing and sets the flame to High, or it marks the dish as if every order were Dry.
- Setting the flame also cracks an egg.
- A crossed piece is split along some other line than the blade's.
- The ticket's "In the food" and "On the steel" are swapped.
- Egg holds across 40 mm.

## 2027-01-08, a second review, of commit 03cdfa0

The code is as it was, so the three bugs above are still open. This review looked at food that's left alone, at fingers, and at what a browser can do to the page.

### Bugs, worst first

1. **Clumps of egg crawl across the griddle by themselves.**
   - **Input.** Open the page and let the cook work for 25 seconds. Press once on the near right corner of the steel, click Off, and wait five seconds for the food to settle. Then touch nothing, and watch for 30 more.
   - **Right answer.** The food lies still, apart from a heap slumping a little. The steel is flat, no scraper touches it, and egg is meant to hold pieces together. With the flame off from the start, so that no egg sets, no piece moved more than 19 mm in ten such tries.
   - **What it did.** Glued pieces traveled over the steel together. On the rules alone, one ended over 100 mm from where it began in 13 layouts of 20. The worst went 437 mm, on a griddle that's 580 wide. In one layout a clump still covered 53 mm in ten seconds, five minutes later. In Chromium, clumps crossed bare steel, and one left its puddle. The Mixing mark changed with nobody playing, in three tries of three: from 33 to 17, from 31 to 25, and from 50 to 54. It happens on Medium too.

2. **Tapping with two thumbs in turn can sweep the griddle, where it should chop.**
   - **Input.** On a touch screen, in a fresh order, tap the right stack of roti for a tenth of a second. Tap the left stack with the other thumb, so that it lands after the first has lifted, but within the same frame. Neither thumb moves.
   - **Right answer.** Two chops, one under each thumb. README.md says "Tap to chop", and that it takes a fast drag to scrape. That's what happens when a frame passes between the two taps.
   - **What it did.** The second tap never chopped. The red scraper scraped the 310 mm from one thumb to the other, and the blue one scraped back. That swept both eggs off the hot middle, and threw the roti toward the rim. It happened in Chromium in three tries of three, with the touches timed by a script. It takes that timing, so a player would meet it only now and then.

### For the owner to decide

- **Should a press beside the griddle send the cook away?** README.md says that he works "until you press on the griddle". A click on the ticket, the title, a bowl or the counter also dismisses him, and chops at the nearest rim. The hint changes, but the flame stays on. After one click on the gravy bowl in his 10th second, and 70 seconds more, 196 g was burnt and the dish scored 0.
- **Should a tap count if it lands just before the other thumb lifts?** It's dropped, even if that thumb then stays down. Ignoring a second finger is deliberate, but README.md doesn't mention it.
- **Should Sound look on before anything can be heard?** The page opens silent, as a browser requires, with the button shown as on. Someone who clicks it to get sound turns it off, and has to click again.
- **Should the keys work on a keyboard that isn't Latin?** The G key poured nothing when it sent a Sinhala or a Russian letter.

### What was tried, and held

- **On the rules, built natively.** Twelve random games of three minutes had the pointer leaping, pressing on alternate ticks and going far off the griddle. In their 112,943 ticks and 7,724 cuts, only a face on the steel browned, no piece was cut in the air or away from a chopping edge, no corner left the steel, no bond spanned over 4 mm, and nothing panicked. With High chosen at the start of 18 orders, the cook still earned three stars or more.
- **On the built page, in Chromium.** At 10, 30 and 144 frames a second, a tap chopped once, drumming kept its beat, and a taste's words lasted four seconds. The dish and the picture came back after the GPU's process was crashed. The game went on through windows from 1 by 1 to 5120 by 1440. Memory stayed flat over six of the cook's orders, with drawing turned off. The text could be read with forced colors. A double click or a quick double tap on "Next order" didn't reach the button that takes its place, though a second tap after half a second did.
- **Not tried:** a real GPU, real fingers, another browser, or listening to the sound.
