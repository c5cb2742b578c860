# Serving Counter Pan Setup

A page for a dining hall's supervisor. It divides a counter's hot and cold wells into standard pans, draws them from the student's side, and shows the support bars, refills and drip risks that the arrangement brings, and what the cooks have to make. It has no server, and saves in the browser.

It's written in Stet, whose pages are experimental, and has only been tried in Chromium.

## Using it

1. Pick a counter. **Service settings** has its hours, its crowd, how early it's set out, how its pans are filled, and the kitchen's holding times and waits, and each well's sign has a menu.
2. Pick a dish and then its place, or drag it there. A pan of a third or more divides where it stands, even if the well has a cover. For a smaller one, the well is fitted again, and covers close the rest.
3. Select a pan to change its dish, size or depth. Drag it, or press **Move**, to swap it with another.
4. Clear the flags, by hand or with **Rearrange**. **Play the service** shows the pans emptying.
5. **Print sheet** prints the diagram, any flags that are left, the pans to pull, the refill times and the cook's list.
6. **Save a copy** downloads the whole kitchen as it's shown, as kitchen.json, even if the browser refuses to save it. **Open a copy** replaces the kitchen with such a file's, as one step for Undo, and shows its first counter.

Ctrl+Z undoes a change, and Escape puts down what you've picked. The sample allergens and holding times are only examples, so enter your own.

## The rules that it keeps

Each rule here is proved, except for any part that's called tested or checked. A *slot* is one pan's place in a well, which its refills take in turn. [What the proofs leave out](#what-the-proofs-leave-out) applies to them all, and REVIEWS.md has the known bugs.

### Wells and allergens

**Pans and covers fill each well exactly.** There's no gap or overlap, and nothing sticks out.

**Hot and cold dishes never share a well.**

**A spoon that carries a listed allergen over a dish without it is flagged.** That covers every straight path from anywhere in a pan to a 20 cm line across the plate, even over the next well.

**Every pan has its dish just as the menu does,** allergens included. Editing a dish changes no counter's settings, and leaves every pan in its slot at its depth, unless the dish has changed between hot and cold.

### Holding times, refills and batches

These hold if students come as estimated, and take equally from the pans that share a dish.

**Food that would outstay its holding time before closing is flagged,** and the refill times have it discarded on time. The limit is the kitchen's, or the dish's own if that's shorter. It runs from when the pan goes out, even before opening. Time that the food waits before that isn't counted.

**No pan is overfilled.** Each gets just what its counter's [way of filling](#fills-and-batches) calls for: at least 1 portion, and no more than it holds or than its dish's largest batch. A pan that's filled to need has no more left over than the spare, or one portion if there's no spare.

**Every estimated portion is served.** A slot's estimate is its share of the students who take its dish, rounded down. No pan serves more than it was given, and to the minute, none is called empty early or refilled late. A refill goes out only if its slot has portions left to serve.

**However early the line is set, nobody is served before opening.** Every opening pan goes out just as early as its counter says.

**The refill times list every change of pan and every discard,** in order of time, with their portions, and nothing else.

**Every pan that goes out is in exactly one batch of its dish.** A batch has just its pans' portions, is ready when the first of them goes out, keeps none waiting longer than allowed, and is within the largest batch. Its quarts are rounded up to the tenth. That a pan joins the latest batch whenever it can, and when each batch starts, are only tested.

**A dish's portions to make are just what its pans are filled with,** and never fewer than it serves. The figures for each dish under Served and Left over are only tested.

### Changes and copies

**A dish that's put on a pan of a third or more takes half of that pan's place, and nothing else moves.** It gets the front or left half, the pan's own dish keeps the other, and it's only refused if it's of the other heat. That a full pan becomes two halves, and not two half-longs, and how the slots are then lettered, are only tested.

**Adding, moving, resizing or removing a pan loses no other.** The others keep their dishes and depths, no extra pan appears, and wells that aren't involved stay as they were. A change that's refused does nothing. Apart from dividing such a pan, these are only tested: the sizes and slots that the well's other pans end up with, that a change is accepted whenever there's room, and the changes in a well's own menu.

**Rearrange keeps every pan's dish and depth,** the counter's settings and each well's heat. It checks each move as it runs, and drops one that would change a size or raise the number of allergen drips. The counting and the check on sizes are only tested. It can trade one drip for another, and can miss an arrangement that takes two moves to reach.

**Adding, changing or deleting a counter leaves the others and the menu as they were.** Deleting a dish changes no counter. No two counters in a kitchen have one id, and a change or a deletion goes to the one with the id that it's given. That a form gives its own counter's id, and that a tab [stays on its counter](#counters-and-other-tabs), are only tested.

**A copy opens as exactly the kitchen that was saved.** A counter in a file that has no id of its own gets one, and is otherwise as the file has it. That a file's pans agree with its menu is checked each time that one is opened.

### What the proofs leave out

The proofs are about what the page works out. They don't cover the controls, the drawing or the browser, or a calculation that stops with an error. These are only tested:

- **The figures that the rules start from:** the pans' shapes, the portions in a full pan, where the pans and the plate are, how many pans share a dish, and how the students are spread over the service.
- **The controls:** that each makes the right change, by mouse or by touch, and that a drop out of sight makes none. The page tests can't take the pointer above the window or to its left, so for those sides they only test the geometry.
- **Names:** that a dish can't be given one that's taken.
- **What's shown:** that the page and the sheet show the results, the order of the cook's list, the pans to pull, and the support bars, which hold every pan by two opposite edges in all 45 layouts.
- **The rest of the flags:** that there are no false alarms, the diet and "Empties fast" flags, and all the advice.
- **Setting out early:** that how fast a pan empties counts from opening, and that at 0 minutes the sample counters have the sheets that they had before.
- **Saving in the browser:** that a kitchen is written and read back, that a refused save leaves the last one whole and shows a warning, that a tab doesn't erase another's save, and that an open form keeps its entries or says that it has started over. A save whose pans disagree with its menu is mended as it's read. It's proved that this leaves a sound kitchen alone, but not which pans it keeps in any other.
- **Files:** that a copy is downloaded and opened, even when the browser can't save or read its own, that older saves and copies open, and that a refused file changes nothing.
- **Phones and paper:** that the refill times fit a phone that's 390 pixels wide, and that the whole sheet fits A4's width.

No test covers the browser's print dialog, or where the sheets of paper break. Chromium's PDFs were only checked by eye. Touch has only been tried in Chromium's emulation.

## Fills and batches

- Each counter fills its pans **Full** or **To need**, with a **Spare** of 0 to 100%. A pan's need is what its place has still to serve by the pan's holding time, or by closing if that's sooner. To need, it gets that plus the spare, which is a percentage of a full pan, rounded up. It gets at least 1 portion, and at most all it holds. Either way, no pan gets more than its dish's **Largest batch**, of 1 to 9,999 portions.
- A dish's pans on a counter are batched in the order that they go out, with ties by place. A batch is ready when its first pan goes out, and starts the dish's **Minutes to make**, 0 to 720, before that. A pan joins the latest batch if it would wait no longer than allowed and the batch would stay within the largest, and otherwise begins a new one.
- Made food **may wait** 0 to 1,440 minutes before it goes out, and no longer than its dish's own holding time.
- The cook's list has each dish's portions to make, served and left over, and then the batches in order of start, with ties by the first pan's place. A batch with no minutes to make sorts by its ready time.
- Older saves and copies open as Full, with 10% spare, waits of 30 minutes for hot food and 240 for cold, and no minutes to make or largest batch.

## Setting out early

- A counter's opening pans go out **Set out early** minutes before it opens, 0 to 60. It's 0 in a new counter, and in older saves and copies. Unless it's 0, the setup sheet's heading says when, as in "Pans out at 10:40 am".
- That's their time out in the cook's list, so their batches are ready then, and a later pan's wait counts from then. In that list, a start, a ready time or a time out before the opening's day is marked "day before". Times elsewhere aren't marked.
- Students still come from opening to closing. The chart, its blocks' times and Play the service start at opening, and how fast a pan empties counts from opening at the earliest.
- **An opening pan's holding time runs from when it's set out,** as any pan's does. So it can be flagged and discarded sooner, and its need is only what's taken by then. Set out 20 minutes early, the Main line's Carrots are discarded at 12:40 pm, and not at 1:00 pm.
- If that time is up by opening, the pan still goes out, serves nobody, and is flagged, discarded and refilled like any other, even before the doors open. The flag's advice is then to set the line out later. "Opens with" and "To open" are still about the pan that was set out first.

## Counters and other tabs

- Counters may share a name. Each has a hidden id, which stays with it through renaming, Undo and copies. A tab stays on its counter by that id, and Service settings acts only on the counter that it was opened for.
- If that counter is gone, the form closes and changes nothing, and the tab goes to the counter that's now in its place, or else the last. A notice says each of those, and stays until it's dismissed. That's also what happens if another tab opens a copy that hasn't got the counter.
- **Older saves and copies have no ids,** so theirs are worked out as they're read, and kept from the next save on. A counter is known there by its name, as the samples are, so an older copy's "Salad bar" counts as the sample one, even if that's since been renamed. Older counters that share a name are only recognized while none of them differs, and otherwise count as gone.
- If an edited save or file gives two counters one id, the first keeps it.
- An earlier version of the page refuses a copy that has ids.

## What's been decided

The brief leaves these out, and they're settled as follows.

- "Pans to pull" means the pans, covers, bars and spoons to fetch from storage. Pans to take off the line at their holding time are marked in the refill times.
- Holding time runs from when a pan goes on the counter, so time in a warmer before that isn't counted. A pan that empties, or a counter that closes, just at the limit is in time.
- A spoon ends anywhere on a line 20 cm long, parallel to the counter and centered on the plate's middle. That's 14 cm in front of the wells, either in line with the pan or 20 cm to one side. Touching a pan's edge doesn't count as crossing it.
- A dish's pans on a counter share its students equally, and each share is rounded down. If students empty the front pan first, the back one can outstay without a flag.
- Once a slot has no portions left to serve, its pan isn't replaced, and stays in the well, empty. If it reached its holding time, its row says "No refill". While students are still to come, a refill goes out even if it will serve "0 portions" before its own holding time.
- If the menu and the pans disagree in the browser's own copy, the menu wins, even if it lists fewer allergens, and a notice names the dishes until the next save. The page never saves such a kitchen itself. A dish that's only in a pan goes back on the menu, one that the menu gives the other heat leaves its well, and of two with one id, the first stays.
- If any of the browser's own copy can't be read, the page shows the samples, and the next change sets the old text aside as "kitchen.unread". A browser that's killed can lose its last minute of saves, and of two tabs that save in the same instant, one can lose.
- Apart from its counters' ids, a file is never mended. It's refused, and nothing changes, if it can't be read, has a field that the page doesn't know, has a value out of range or a well that's misfilled or mixes hot and cold, gives two dishes one id, or has pans that disagree with its menu. Two dishes may share a name in it, as they may in the browser's own copy, so that any kitchen that's shown can be saved and opened.
- The dish form refuses a name that another dish has. It ignores case, how an accent was typed, white space at either end and characters that show nothing, and counts any run of white space as one space. So a name that shows nothing is blank. **Letters that only look alike aren't caught,** such as a Latin and a Cyrillic "a", or "l" and "I". Saves and copies that already have two such names still open, and the form then asks for another name before it saves either dish.
- The refill list and the cook's list show and print 1,000 rows at a time, and say so if there are more. Each starts on a new sheet, headed with the counter's name and hours.
- On a phone, the refill times wrap to fit, so that a runner needn't scroll sideways.
- The sample allergens, volumes and times are only examples.
- A well is 12 by 20 inches. Pans have typical volumes, a full one is filled to 90% of that, and a refill is a fresh pan.
- Each dish is taken by a set share of the students.
- Refill times are rounded up to the minute. So a pan that runs out in the last minute, with students still to serve, has its refill listed at closing time.
- If no layout has the sizes that were asked for, other pans in the well change size, and a notice says which.
- Two more flags are only advice: a spoon over a dish of a stricter diet, and a pan that empties in under 8 minutes, in a slot that gets a refill. A slot's last pan only counts if it went out with all that it holds, so not if the largest batch kept it short. The advice says when it's the batch or the need, and not the size, that limits a pan.
- A pan's facts give its opening fill if that's short of full. Their "Empties" counts every pan, including a last one that the flag ignores.
- Only a dish's own holding time limits its wait, and the kitchen's holding times don't. Two dishes that share a name are made apart.
- Notices are at the bottom left, clear of the Flags panel. In a window under about 1,000 pixels wide, that panel is as wide as the page, and can still scroll under them. A new notice about the arrangement replaces the last, and leaves those about files and other tabs.
- A drag only has a target where the counter can be seen: inside the window, and not under a notice or the warning about a refused save. A drop anywhere else changes nothing.
- A change in another tab clears Undo here. An open form keeps its entries, unless what it shows was changed, and then it starts over and says so. The notice stays even if that change is undone, and counts the times if there's more than one.
- If a tab has missed another's save, its next change is refused with a notice, and it catches up. If it also has changes that the browser refused, it keeps those on screen, and saves nothing until it's reloaded.

## The code

    stet run --watch    # serves the page
    stet test           # runs the tests, many of which need Chromium
    stet prove          # proves the claims
    stet release        # writes the site to site/dist

site/src/rules/ has the rules, with no state or views, and the main claims are in its well.stet, counter.stet, kitchen.stet, identity.stet, copies.stet, fills.stet, refills.stet, batches.stet and review.stet. In site/src/, plan.stet has the saved state, scene/ draws the counter, sheet/ is what prints, and forms/ has the dialogs.

It uses Stet's look, icons, data tables, tabs, dialogs, menus, toasts, tooltips, shortcuts and undo, the file button from uploads, and the dragging from extra/sortable. These parts were left:
- `Sortable` orders the rows of a list, and pans are fitted in two dimensions.
- A data table can turn its rows into cards on a phone. The refill times stay a table, so that a runner can read down the times.
- `MultiSelect` hides what isn't chosen. The 14 allergens are checkboxes, so that each is read against the recipe.
- extra/zoomable pans by dragging, which here moves a pan. A narrow screen scrolls the counter instead.
