# Reviews

Of the bugs below, two are still open: the first review's 3, on the largest pan's advice, and the second's 4, on a slow tap. The other five have been fixed.

## 2027-01-08, at 5a4bf5a

Three small bugs were found. None is in the proved rules, or in setting out early.

### What was tried

All of it was on the built page, in Chromium.

- 400 random kitchens, against a separate model of README.md's rules. They had services of 1 minute to 24 hours, some across midnight, both ways of filling, and lines set out up to 60 minutes early. The refill times, the batches, the dishes' totals, the number of pans to pull, and the allergen and holding flags all matched.
- 350 random additions, drags, moves, resizes and removals by mouse, and then Undo back to the start. No pan was lost.
- Odd numbers and names in the forms, double clicks, changes during playback, two tabs, and refused and unreadable saves.
- Copies that were empty, cut short, doubled, nested or out of range, and opening two copies and undoing both.
- The refill times on phones, which fit from 360 pixels up, and PDFs with long names, "day before" marks and batches longer than a sheet.
- 20,000 students over 24 hours, where a change takes about a second. Rearrange took 4 s on 54 pans, and 25 s on 108.

Not tried: touch, a real phone or printer, or another browser.

### Bugs, worst first

Each starts from the sample kitchen.

**1. Service settings can save to, or delete, the wrong counter when two have one name.**
- Input: open two tabs. In the first, add two counters, and leave both as they come, named "New counter". In the second, pick the first of those, put Queso in 1A, open Service settings and type 77 students. In the first tab, delete the Main line. Press Save in the second.
- Right answer: the counter with the Queso has 77 students, or else the form says that it has started over. It was opened for that counter, which the other tab didn't touch.
- What it did: the form kept the 77 and gave no notice. The empty counter got 77 students, and the one with the Queso kept 300. Pressing Delete counter in place of Save deleted the empty one.
- With no form open, twins needn't have the same settings. A tab that showed a "Grill" of 100 students went to the next "Grill", of 200, with no notice.

**2. A doubled space gets round the refusal of a dish's name that's taken.**
- Input: press New dish, and save it as `Peanut  tofu`, with two spaces.
- Right answer: "There's already a dish called Peanut tofu", as `peanut tofu ` is refused too. The page draws both names alike, so nobody can tell which dish has which allergens.
- What it did: the menu shows "Peanut tofu" twice. With the new one in 1B, the sheet reads "1B Peanut tofu" with no allergens, and the peanut drip over the rice is no longer flagged.

**3. The largest pan is told to be larger.**
- Input: make the Main line's Mac and cheese 6 in deep, and set 3,000 students.
- Right answer: its "Empties fast" flag advises only a second pan, since there's no size above Full.
- What it did: "No other depth suits. Try a larger size, or a second pan."

### For the owner to decide

These follow README.md, or it's silent on them, but each could hurt somebody.

- **A dish's own holding time can be spent twice.** Give Roast chicken 30 minutes. Its second pan is ready at 11:00 am, goes out at 11:30 am and is eaten until 11:59 am, and the flag doesn't mention it. Should the wait count toward the limit?
- **Two pans of one dish are taken to empty together.** With Broccoli in 2½ in pans at 3A and 3B, neither is flagged for its holding time. If students keep to the front one, the back one stays out past its 2 hours. The rounding also plans 104 portions, where one pan would get 105.
- **Pans are cooked only to be thrown out before opening.** Give Roast chicken a 20 minute limit, and set the line out 60 minutes early. Three full pans, 96 portions, are made and discarded by 11:00 am. It's flagged. Should such a dish go out at opening?
- **A refill can be due at closing.** With 412 students and a late rush, the Main line gets 51 portions of Feta at 2:00 pm, to serve one.
- **Open a copy can cost the kitchen that was there.** It doesn't ask first, and after a reload Undo can't bring that kitchen back.
- **An unreadable save can't be got back from the page.** One bad value shows the samples. The next change sets the old text aside, and the warning goes without saying where it is.
- **A save or a file that's been edited by hand can drop allergens.** If the saved menu lists none for Peanut tofu, its pan loses them and its flag, and the notice goes at the next change. A file with every "allergens" field left out opens with no warning.
- **A file with an odd id opens, and then New dish fails.** With Melon's id edited to -1, a new hot dish is refused as being "on Salad bar". With 9223372036854775807, saving one panics. The page never writes such ids.
- **When a save is refused, the warning only says to print the sheet.** It's Save a copy that would keep the changes.
- **Only a list's first sheet names its counter.** The Main line's cook's list already runs to two, so the second can be mixed up with another counter's.

## 2027-01-08, second review, at 4e86157

Four more bugs were found, all in the controls. None breaks a proved rule or gives a wrong figure. The three above still stand, since the code hasn't changed.

### What was tried

This looked where the first review didn't. All of it was on the built page, in Chromium.

- Where pans end up, in all 45 layouts: 1,595 moves within a well, 394 between wells, 712 resizes, and a dish added to each pan. No move or resize changed a size needlessly.
- Rearrange on 107 random counters, which kept every pan and reported the right counts, and 141 suggested depths, each of which cleared its flag.
- Emulated touch, with slow taps and two fingers, and the keyboard alone. Drags that leave the window, and Ctrl+Z in forms and menus.
- Times typed key by key, the optional numbers, and names with control characters or half an emoji.
- A tab that's frozen or brought back with Back, and another tab's Undo under an open form.
- Sorting the tables. Printing in dark mode, with a form open, and with eight wells.
- 16 counters and 179 dishes, and phones from 320 pixels wide.
- Batches of 1 portion for 20,000 students, where a change takes about a second.

Not tried: a real phone, touch screen or printer, or another browser.

### Bugs, worst first

Each starts from the sample kitchen.

**1. A dish that's put on one pan goes to another, and shrinks that one.**
- Input: on the Main line, pick Queso, and then 1A Jasmine rice, at the front.
- Right answer: the Queso and the rice share the front half as quarter pans, and the Peanut tofu stays a half. README.md says "Pick a dish and then its place", and that layout exists.
- What it did: just what picking 1B does. The Queso went to the back, the tofu became a quarter, and the rice was untouched. So the Queso's spoon now carries milk over the rice, which is flagged.
- Likewise, Queso on 3A Broccoli goes two rows back and halves the Garlic shrimp, and on 4A Roast chicken it halves the Meatballs.
- With 1A made Two-thirds, Queso on 1B halves the rice, and a cover appears in a well that was full.
- Across the layouts, there are 46 pans that can be split in two where they stand. For 11, the dish landed wholly outside the pan that was picked.

**2. An open form can lose its entries with no notice.**
- Input: open two tabs. In the second, edit Peanut tofu and tick sesame. In the first, change its portion to 6, save, and press Undo. Go back to the second, and press Save.
- Right answer: sesame is saved, or else the form says that it has started over, as README.md promises.
- What it did: sesame was unticked, and there was no notice. Save closed the form, and the dish still lists only soy and peanut.
- Service settings does the same. A typed 77 students went back to 420 when the other tab changed a holding time and undid it.

**3. A drop outside the window changes a well that's out of sight.**
- Input: in a window 640 pixels wide, drag 1A Jasmine rice to the right, and let go 90 pixels past the window's edge.
- Right answer: nothing changes, as with any other drop off the counter. Well 4 was never on screen.
- What it did: it swapped the rice with 4B Meatballs, and changed both sizes.
- At 1,400 by 650, scrolled down 260 pixels, Queso that was let go 65 pixels above the page halved the Mac and cheese.

**4. A slow tap on a pan puts the dish back, where it should place it.**
- Input: by touch, tap Queso, and then rest a finger on 1B Peanut tofu for 0.3 s without moving it.
- Right answer: the Queso goes there, as the prompt asks, and as it does for the same tap on a cover.
- What it did: the prompt went, the pan was selected, and nothing was added or said. Move is dropped in the same way. With a mouse, a click that slips 5 pixels does it.

### For the owner to decide

- **Rearrange can put an allergen over a dish that was clear.** On Taco night it takes the Queso's milk off the Salsa and Guacamole, and puts it over the Black beans. That's flagged, but the notice only says "from 2 to 1". It made a new allergen drip on 36 of the 107 counters.
- **A new flag on another counter goes unseen.** List sesame for Jasmine rice while on the Main line. Taco night gains two allergen drips, and nothing says so until it's picked.
- **A new dish starts as Vegan.** Beef stew that's saved with just its name gets no diet flag when its spoon passes over the Broccoli.
- **A sort carries over to other counters, and onto paper.** Sort the Main line's refills by "Fill with", and print Taco night. Its times run 5:22, 5:44, 6:19, 7:28, 5:22, and the paper doesn't say why.
- **On a phone, the batches' Quarts and Pans are out of sight,** and nothing shows that they're there. The ticket asked for that to be mended only in the refill times.
- **On a phone, the counter's tab can be out of sight.** Add a fifth counter at 390 pixels. The tabs still show the first four, and nothing on the first screen names the one that's being changed.
- **A drag doesn't scroll.** On a phone, a dish can't be dragged to a well that's off screen. Two taps work.
- **Printing with a form open gives the form and blank pages,** in place of the sheet.
