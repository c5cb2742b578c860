# Serving Counter Pan Setup

This page helps a dining hall's supervisor set up a serving counter. It divides the hot and cold wells into standard pans, draws them from the student's side, and flags spoons that could drip an allergen and food that would stay out too long. It prints a setup diagram, the pans to pull, the refill times and a list for the cooks.

It has no server, and saves in the browser. It's written in Stet, whose pages are experimental, and has only been tried in Chromium.

## Starting it

Run `stet run --watch` in this folder, and open the address that it prints. A first visit shows a sample kitchen. Its allergens, volumes and times are only examples, so check them against your own.

## Setting up a counter

1. Pick a counter, and give it its hours, crowd and way of filling in **Service settings**. The kitchen's holding times are there too. Each well's sign has a menu that empties, switches, adds or removes a well.
2. Pick a dish and then its place, or drag it there.
3. Select a pan to change its dish, size or depth. Drag it, or press **Move**, to swap it with another.
4. Clear the flags, by hand or with **Rearrange**. **Play the service** shows the pans emptying.
5. Press **Print sheet**. Any flags that are left print too.
6. Press **Save a copy** to keep the kitchen in a file, which **Open a copy** reads.

Ctrl+Z undoes a change, and Ctrl+Shift+Z redoes it. Escape puts back what you've picked, or else clears the selection.

## A worked example

The sample kitchen opens on the Main line, which has six flags. Its cook's list totals 1,569 portions to make, 1,309 served and 260 left over.

1. The spoon from the Peanut tofu carries soy and peanut over the rice in front of it. Select **1B Peanut tofu**, press **Move**, and pick **1A**. The pans swap, and that flag goes.
2. The Carrots would outstay their 2 hours. Press **Use a 4 in pan** under their flag, and it goes too.

Four flags are left: the Garlic shrimp over the Broccoli and over the Carrots, the Meatballs over the Roast chicken, and the Feta over the Tomatoes. The cook's list now totals 1,531 to make, 1,309 served and 222 left over.

## What's proved and what's only tested

[The rules that must always hold](#rules-that-must-always-hold) are proved for every input, apart from the parts that are called tested or checked there. The proofs are about what the page works out, and say nothing of a calculation that stops with an error. Of [the other rules](#the-other-rules), rely only on the way of filling as proved.

- The figures that the proofs start from are only tested. Those are the pans' shapes and portions, where the pans and the plate are, how many pans share a dish, and how the students are spread over the service.
- The controls, the forms' refusals, the drawing and the sheet are only tested. So are the pans to pull, the cook's list's order, and the support bars, which hold every pan by two opposite edges in all 45 layouts.
- The diet and "Empties fast" flags, all the advice, and that no flag is a false alarm are only tested.
- Saving, files, older saves and other tabs are only tested. It's proved that mending a save leaves a sound kitchen alone, but not which pans it keeps in any other.

No test covers the print dialog or where the paper breaks, and Chromium's PDFs were only checked by eye. Touch has only been tried in emulation. For a drop above the window or to its left, only the geometry is tested.

## Rules that must always hold

### Wells and allergens

- **Pans and covers fill each well exactly.** There's no gap or overlap, and nothing sticks out.
- **Hot and cold dishes never share a well.**
- **A spoon that carries a listed allergen over a dish without it is flagged.** That covers every straight path from anywhere in a pan to a 20 cm line across the plate, even over the next well.
- **Every pan has its dish just as the menu does,** allergens included. Editing a dish changes no counter's settings, and leaves every pan in its place at its depth, unless the dish has changed between hot and cold.

### Holding times, refills and batches

These hold if students come as estimated. A *slot* is one place in a well, which a pan and its refills take in turn.

- **Food that would outstay its holding time before closing is flagged,** and the refill times have it discarded on time. The limit is the kitchen's, or the dish's own if that's shorter. It runs from when the pan goes on the counter, even before opening, and time in a warmer before that isn't counted. A pan that empties, or a counter that closes, just at the limit is in time.
- **No pan is overfilled.** Each gets just what its counter's [way of filling](#fills-and-refills) calls for, which is at least 1 portion, and no more than it holds or than its dish's largest batch. A pan that's filled to need has no more left over than the spare, or one portion if there's no spare.
- **Every estimated portion is served.** Each dish is taken by a set share of the students, which its slots on a counter split equally, rounded down. No pan serves more than it was given, and to the minute, none is called empty early or refilled late. A refill goes out only if its slot has portions left to serve.
- **Nobody is served before opening,** and every opening pan goes out just as early as its counter says.
- **The refill times list every change of pan and every discard,** in order of time, with their portions, and nothing else.
- **Every pan that goes out is in exactly one batch of its dish.** A batch has just its pans' portions, is ready when the first of them goes out, keeps none waiting longer than allowed, and is within the largest batch. Its quarts are rounded up to the tenth. Which batch a pan joins, and when each starts, are only tested.
- **A dish's portions to make are just what its pans are filled with,** and never fewer than it serves. Each dish's figures under Served and Left over are only tested.

### Changes and copies

- **A dish that's put on a pan of a third or more takes the front or left half of its place, and nothing else moves.** The pan's own dish keeps the other half, and the new dish is only refused if it's of the other heat. That a full pan becomes two halves, and not two half-longs, and how the slots are then lettered, are only tested.
- **Adding, moving, resizing or removing a pan loses no other.** The others keep their dishes and depths, no extra pan appears, other wells don't change, and a refused change does nothing. The sizes and slots that pans get when a well is fitted again are only tested, as are a well's own menu and that a change is accepted whenever there's room.
- **Rearrange keeps every pan's dish and depth,** the counter's settings and each well's heat. It checks each move as it runs, and drops one that would change a size or raise the number of allergen drips. The counting and the check on sizes are only tested.
- **Adding, changing or deleting a counter leaves the others and the menu alone,** and deleting a dish changes no counter. No two counters have one id, and a change or a deletion goes to the one whose id it's given. That a form gives its own counter's id is only tested.
- **A copy opens as exactly the kitchen that was saved.** A counter in a file that has no id of its own gets one, and is otherwise as the file has it. That a file's pans agree with its menu is checked each time that one is opened.

## The other rules

### Placing pans

- A well is 12 by 20 inches. Pans have typical volumes, and a full one is filled to 90% of that.
- When a dish is put on a cover, or on a quarter pan or smaller, the well is fitted again and covers close the rest. If no layout has the sizes that were asked for, other pans in the well change size, and a notice says which.
- A drag only has a target where the counter can be seen, inside the window and not under a notice or the warning about a refused save. A drop anywhere else changes nothing.
- Notices are at the bottom left, clear of the Flags panel unless the window is under about 1,000 pixels wide. A new notice about the arrangement replaces the last, and leaves those about files and other tabs.

### Dishes and flags

- The dish form refuses a name that another dish has. It ignores case, how an accent was typed, white space at either end and characters that show nothing, and counts a run of white space as one space. A name that shows nothing is refused as blank. A save or a copy with two such names opens, and the form asks for another name before it saves either dish.
- The line that a spoon ends on is parallel to the counter, 14 cm in front of the wells, and centered either on the pan or 20 cm to one side. Touching a pan's edge doesn't count as crossing it.
- Two flags are only advice. One is for a spoon over a dish of a stricter diet. The other is for a pan that empties in under 8 minutes, in a slot that gets a refill, where the last pan only counts if it went out with all that it holds. The advice says when it's the batch or the need, and not the size, that limits a pan.
- A pan's facts give its opening fill if that's short of full. Their "Empties" counts every pan, including a last one that the flag ignores.

### Fills and refills

- Each counter fills its pans **Full** or **To need**. A pan's need is what its slot has still to serve by the pan's holding time, or by closing if that's sooner. To need, it gets that plus the **Spare**, which is 0 to 100% of a full pan, rounded up.
- A refill is a fresh pan, and its time is rounded up to the minute, so one can be due at closing. While students are still to come, it goes out even if it will serve "0 portions" before its own holding time.
- A slot with nothing left to serve keeps its empty pan. If that reached its holding time, its row says "No refill".

### Setting out early

- A counter's opening pans go out **Set out early** minutes before it opens, from 0 to 60, and a new counter has 0. Unless it's 0, the sheet's heading says when, as in "Pans out at 10:40 am". Their batches are ready then.
- The chart and Play the service start at opening, and how fast a pan empties counts from opening at the earliest.
- A pan whose holding time is up by opening goes out, serves nobody, and is flagged, discarded and refilled like any other. The flag's advice is to set the line out later. "Opens with" and "To open" are about the pan that was set out first.

### Batches

- A dish may have a **Largest batch** of 1 to 9,999 portions, and 0 to 720 **Minutes to make**. A batch starts that long before it's ready.
- Made food **may wait** 0 to 1,440 minutes before it goes out. A dish's own holding time limits that too, and the kitchen's holding times don't.
- A dish's pans on a counter are batched in the order that they go out, with ties by place. A pan joins the latest batch if the wait and the largest batch allow, and otherwise begins a new one. Two dishes that share a name are made apart.

### The sheet

- "Pans to pull" lists the pans, covers, bars and spoons to fetch from storage. Pans to take off the line are marked in the refill times.
- The cook's list has each dish's portions to make, served and left over, and then the batches in order of start, with ties by the first pan's place. A batch with no start sorts by its ready time. Only this list marks a time before the opening's day, as "day before".
- The refill times and the cook's list each start on a new sheet, headed with the counter's name and hours. They show and print 1,000 rows at a time, and say so if there are more.
- The sheet fits A4's width, and the refill times wrap to fit a phone that's 390 pixels wide.

### Saves and copies

- If the browser refuses a save, the last one stays whole and a warning shows. **Save a copy** downloads the kitchen as it's shown, as kitchen.json, even then.
- **Open a copy** replaces the kitchen as one step for Undo, and shows its first counter. It works even when the browser can't save or read its own copy.
- A file is refused, and nothing changes, if it can't be read, has an unknown field or a value out of range, has a well that's misfilled or mixes hot and cold, gives two dishes one id, or has pans that disagree with its menu.
- The page never saves a menu and pans that disagree. If they do in the browser's own copy, it's mended. The menu wins, even if it lists fewer allergens, and a notice names the dishes until the next save. A dish that's only in a pan goes back on the menu, one that the menu gives the other heat leaves its well, and of two with one id, the first stays.
- If any of the browser's own copy can't be read, the page shows the samples, and the next change sets the old text aside as "kitchen.unread".
- Older saves and copies open as Full, with 10% spare, waits of 30 minutes for hot food and 240 for cold, nothing set out early, and no minutes to make or largest batch.
- Counters may share a name, so each has a hidden id that stays through renaming, Undo and copies. If a save or a file gives two counters one id, the first keeps it. An earlier version of the page refuses a copy that has ids.
- A counter with no id gets one from its name, as the samples do, and keeps it from the next save on. So an older copy's "Salad bar" counts as the sample one, even if that's been renamed. Older counters that share a name are only recognized while none of them differs.

### Other tabs

- A change in another tab shows here and clears Undo. This tab stays on its counter, and Service settings acts only on the counter that it was opened for.
- If that counter is deleted, or isn't in a copy that the other tab opens, the form closes and changes nothing, and this tab goes to the counter that's now in its place, or else the last. A notice says each of those, and stays until it's dismissed.
- An open form keeps its entries unless what it shows was changed. Then it starts over and says so, even if that change is undone, and counts the times if there's more than one. The form of a dish that's deleted starts over as "Add a dish".
- If a tab has missed another's save, its next change is refused with a notice, and it catches up. If it also has changes that the browser refused, it keeps those on screen, and saves nothing until it's reloaded.

## Known limits

- A slow tap on a pan puts the held dish back.
- A Full pan can be told to try a larger size.
- A dish that's put on a quarter pan or smaller can land elsewhere in the well, and shrink another pan.
- A new dish starts as Vegan, and a new flag on another counter isn't announced.
- A table's sort carries over to other counters and onto paper. Printing with a form open prints the form. Only a list's first sheet names its counter.
- Open a copy doesn't ask first, and a file that's edited by hand can leave out allergens, or have a dish id that makes New dish fail.
- Rearrange can trade one drip for another, and can miss an arrangement that takes two moves to reach.
- If students empty the front one of a dish's two pans first, the back one can outstay without a flag. A dish can also wait its own holding time, and then be out for as long again.
- Names whose letters only look alike, such as "l" and "I", or a Latin and a Cyrillic "a", count as different.
- A browser that's killed can lose its last minute of saves, and of two tabs that save in the same instant, one can lose. The page can't bring back a save that it set aside as unreadable.
- On a phone, a drag doesn't scroll the counter, and the current counter's tab and the batches' last columns can be out of sight.

## Working on the code

    stet test       # runs the tests, many of which need Chromium
    stet prove      # proves the claims
    stet release    # writes the site to site/dist

The code is in site/src. There, rules/ has the rules and their claims, with no state or views. saving.stet keeps the kitchen in the browser, history.stet makes and undoes changes, and plan.stet has the current counter and the selection. scene/ draws the counter, sheet/ is what prints, and forms/ has the dialogs.

Each test file is named for the module or the subject that it checks. The page tests share driving.tests, which works the page, and reading.tests, which reads it back.

The page uses Stet's look, icons, data tables, tabs, dialogs, menus, toasts, tooltips, shortcuts and undo, the file button from uploads, and the dragging from extra/sortable. It leaves these parts:

- `Sortable` orders the rows of a list, and pans are fitted in two dimensions.
- A data table can turn its rows into cards on a phone, but a runner needs to read down the refill times.
- `MultiSelect` hides what isn't chosen. The 14 allergens are checkboxes, so that each is read against the recipe.
- extra/zoomable pans by dragging, which here moves a pan. A narrow screen scrolls the counter instead.
