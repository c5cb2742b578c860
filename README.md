# Serving Counter Pan Setup

A page for a dining hall's supervisor. It divides a counter's hot and cold wells into standard pans, draws them from the student's side, and shows the support bars, refills and drip risks that the arrangement brings, and what the cooks have to make. It has no server, and saves in the browser.

It's written in Stet, whose pages are experimental, and has only been tried in Chromium.

## Using it

1. Pick a counter. **Service settings** has its hours, its crowd, how early it's set out, how its pans are filled, and the kitchen's holding times and waits, and each well's sign has a menu.
2. Pick a dish and then its place, or drag it there. The well divides to make room, and covers close the rest.
3. Select a pan to change its dish, size or depth. Drag it, or press **Move**, to swap it with another.
4. Clear the flags, by hand or with **Rearrange**. **Play the service** shows the pans emptying.
5. **Print sheet** prints the diagram, any flags that are left, the pans to pull, the refill times and the cook's list.
6. **Save a copy** downloads the whole kitchen as it's shown, as kitchen.json, even if the browser refuses to save it. **Open a copy** replaces the kitchen with such a file's, as one step for Undo, and shows its first counter.

Ctrl+Z undoes a change, and Escape puts down what you've picked. The sample allergens and holding times are only examples, so enter your own.

## The rules that it keeps

**Pans and covers fill each well exactly.** It's proved that every cell of a well is under exactly one pan or cover, and that none sticks out. The 45 layouts are found by a search that checks this when the page is built, and a saved well that breaks it isn't read. The table of pan shapes is only tested.

**Hot and cold dishes never share a well.** It's proved that a well holds only dishes of its own kind.

**A spoon that carries a listed allergen over a dish without it is flagged.** This is proved for every straight path from any point of a pan to any point of a 20 cm line across its plate, including paths over the next well. The measurements that place the pans and the plate's middle are only tested.

**Every pan's dish is the menu's.** Each pan has its own copy, and it's proved that in any kitchen that the page works on, each copy matches the menu in every field. It's also proved that saving a dish leaves each pan in its slot at its depth, unless its dish has changed between hot and cold, and changes no counter's service. A saved kitchen whose copies differ is mended as it's read. Which pans that keeps, and the notice about it, are only tested.

**Food that would outstay the holding time is flagged.** It's proved that, however pans are filled, there's a flag if, at the estimated demand, any pan or refill would still have food before closing, a whole holding time after it went out, counting any minutes before opening, and that the refill list has that food discarded, whether or not a refill follows. It's also proved that no food is scheduled to stay out longer than the kitchen's limit for its heat, or its dish's own.

**No pan is overfilled.** It's proved that each pan gets just what its counter's way of filling calls for, which is at least 1 portion, and no more than it holds or than its dish's largest batch. It's also proved that a pan that's filled to need leaves no more than the spare, or one portion if there's none.

**The refills meet the estimated demand.** It's proved that no pan serves more than it was filled with, that a slot's pans together serve its whole demand, and that, to the minute, none is called empty early or refilled late. It's proved that the opening pan always goes out, and a refill only while its slot has portions left to serve. It's also proved that the refill list is in order of time, and has every change of pan and every discard with its portions, and nothing else. A slot's demand is proved to add up to its share of the students, rounded down. Counting the pans that share a dish, spreading the demand over the service, and the portions in a full pan are only tested.

**However early the line is set, nobody is served before opening, and every estimated portion is served.** Both are proved, as is that each opening pan goes out just as early as its counter says. That a counter at 0 minutes has the sheet that it had before is only tested, against the sample counters' old sheets. So is that emptying counts from opening.

**Every pan that goes out is in exactly one batch.** It's proved that the batches have each pan once and nothing else, and that each batch is of its pans' dish, is ready when its first pan goes out, keeps none waiting longer than allowed, is within the largest batch, and has exactly its pans' portions. Its quarts are proved to be rounded up to the tenth. It's also proved that a dish's portions to make are its pans' fills, and never fewer than it serves. That a pan joins the latest batch whenever it can, the starts, and the order of both tables are only tested.

**A change loses no pan.** It's proved that adding, moving, resizing or removing a pan, and each step of Rearrange, leaves every other pan on the counter with its dish and depth, and adds no other. The first four are proved to leave the other wells alone, and a refusal changes nothing. Rearrange is proved to keep the service, the plate and each well's heat. The sizes and slots of the other pans in a changed well are only tested, as is that a change is accepted whenever there's room for it.

**Nor does it lose another counter.** It's proved that adding, changing or deleting a counter leaves the others and the menu as they were, that deleting a dish changes no counter, and that the mending of a save leaves a sound kitchen as it is. Writing that to the browser and reading it back are only tested.

**A copy opens as exactly the kitchen that was saved.** It's proved that any kitchen's file is accepted and gives that kitchen back. That a file needs no mending is checked each time that one is opened. The download and the choice of a file are only tested.

These are checked at run time:
- A pan that's moved or resized has to be on the counter as it was picked, and a resize is refused unless it gets its size.
- Rearrange checks each move, and drops one that would raise the number of allergen drips or change a size. It's proved that its own count never rises, and the counting and the check on sizes are only tested. It can trade one drip for another, and can miss an arrangement that takes two moves to reach.

The proofs end at the kitchen, the flags, the refill list and the cook's list, and say nothing about a call that panics. These are only tested:
- that the controls make the right change, by mouse or by touch;
- that the page and the sheet show the results, and all else that's drawn or counted, including the pans to pull;
- that there are no false alarms, and the flags' advice;
- that a save or a copy from before there were fills and batches, or setting out early, opens;
- that the refill times fit a phone that's 390 pixels wide;
- that every pan hangs by two opposite edges, in all 45 layouts;
- that a save which the browser refuses leaves the last one whole, with a warning until one works;
- that a copy is saved and opened when the browser refuses to save, or can't read its own, and that a refused file changes nothing;
- that a tab doesn't erase another's save, and that an open form keeps its entries;
- that with the print styles at A4's width, the diagram, the flags, the pans to pull, the refill times and the cook's list all show, and none is cut off.

No test covers the browser's print dialog, or where the sheets of paper break. Chromium's PDFs were checked by eye, with 24 wells and in dark mode. The cook's list came later, and was only checked by the text of the Main line's PDF, where it starts a new sheet. Touch has only been tried in Chromium's emulation.

## Fills and batches

- Each counter fills its pans **Full** or **To need**, with a **Spare** of 0 to 100%. A pan's need is what its place has still to serve by the pan's holding time, or by closing if that's sooner. To need, it gets that plus the spare, which is a percentage of a full pan, rounded up. It gets at least 1 portion, and at most all it holds. Either way, no pan gets more than its dish's **Largest batch**, of 1 to 9,999 portions.
- A dish's pans on a counter are batched in the order that they go out, with ties by place. A batch is ready when its first pan goes out, and starts the dish's **Minutes to make**, 0 to 720, before that. A pan joins the latest batch if it would wait no longer than allowed and the batch would stay within the largest, and otherwise begins a new one.
- Made food **may wait** 0 to 1,440 minutes before it goes out, and no longer than its dish's own holding time.
- The cook's list has each dish's portions to make, served and left over, and then the batches in order of start, with ties by the first pan's place. A batch with no minutes to make sorts by its ready time.
- Older saves and copies open as Full, with 10% spare, waits of 30 minutes for hot food and 240 for cold, and no minutes to make or largest batch.

## Setting out early

- A counter's opening pans go out **Set out early** minutes before it opens, 0 to 60. It's 0 in a new counter, and in older saves and copies. Unless it's 0, the setup sheet's heading says when, as in "Pans out at 10:40 am".
- That's their time out in the cook's list, so their batches are ready then, and a later pan's wait counts from then. In that list, a start, a ready time or a time out before the opening's day is marked "day before". Times elsewhere aren't marked.
- Students still come from opening to closing. The chart, its blocks' times and Play the service start at opening, and how fast a pan empties counts from opening at the earliest.
- **An opening pan's holding time runs from when it's set out,** as any pan's does. So it can be flagged and discarded sooner, and its need is only what's taken by then. Set out 20 minutes early, the Main line's Carrots are discarded at 12:40 pm, and not at 1:00 pm.
- If that time is up by opening, the pan still goes out, serves nobody, and is flagged, discarded and refilled like any other, even before the doors open. The flag's advice is then to set the line out later. "Opens with" and "To open" are still about the pan that was set out first.

## What's been decided

The brief leaves these out, and they're settled as follows.

- "Pans to pull" means the pans, covers, bars and spoons to fetch from storage. Pans to take off the line at their holding time are marked in the refill times.
- Holding time runs from when a pan goes on the counter, so time in a warmer before that isn't counted. A pan that empties, or a counter that closes, just at the limit is in time.
- A spoon ends anywhere on a line 20 cm long, parallel to the counter and centered on the plate's middle. That's 14 cm in front of the wells, either in line with the pan or 20 cm to one side. Touching a pan's edge doesn't count as crossing it.
- A dish's pans on a counter share its students equally, and each share is rounded down. If students empty the front pan first, the back one can outstay without a flag.
- Once a slot has no portions left to serve, its pan isn't replaced, and stays in the well, empty. If it reached its holding time, its row says "No refill". While students are still to come, a refill goes out even if it will serve "0 portions" before its own holding time.
- If the menu and the pans disagree in the browser's own copy, the menu wins, even if it lists fewer allergens, and a notice names the dishes until the next save. The page never saves such a kitchen itself. A dish that's only in a pan goes back on the menu, one that the menu gives the other heat leaves its well, and of two with one id, the first stays.
- If any of the browser's own copy can't be read, the page shows the samples, and the next change sets the old text aside as "kitchen.unread". A browser that's killed can lose its last minute of saves, and of two tabs that save in the same instant, one can lose.
- A file is never mended. It's refused, and nothing changes, if it can't be read, has a field that the page doesn't know, has a value out of range or a well that's misfilled or mixes hot and cold, gives two dishes one id, or has pans that disagree with its menu. Two dishes may share a name in it, as they may in the browser's own copy, so that any kitchen that's shown can be saved and opened.
- The refill list and the cook's list show and print 1,000 rows at a time, and say so if there are more. Each starts on a new sheet, headed with the counter's name and hours.
- On a phone, the refill times wrap to fit, so that a runner needn't scroll sideways.
- The sample allergens, volumes and times are only examples.
- A well is 12 by 20 inches. Pans have typical volumes, a full one is filled to 90% of that, and a refill is a fresh pan.
- Each dish is taken by a set share of the students.
- Refill times are rounded up to the minute. So a pan that runs out in the last minute, with students still to serve, has its refill listed at closing time.
- If no layout has the sizes that were asked for, other pans in the well change size, and a notice says which.
- Two more flags are only advice: a spoon over a dish of a stricter diet, and a pan that empties in under 8 minutes, in a slot that gets a refill. A slot's last pan only counts if it went out with all that it holds, so not if the largest batch kept it short. The advice says when it's the batch or the need, and not the size, that limits a pan.
- A pan's facts give its opening fill if that's short of full. Their "Empties" counts every pan, including a last one that the flag ignores.
- Only a dish's own holding time limits its wait, and the kitchen's holding times don't. Two dishes that share a name are made apart.
- Notices are at the bottom left, clear of the Flags panel. In a window under about 1,000 pixels wide, that panel is as wide as the page, and can still scroll under them. A new notice about the arrangement replaces the last, and leaves those about files and other tabs.
- A change in another tab clears Undo here. An open form keeps its entries, unless what it shows was changed, and then it starts over and says so. The counter in view is followed by its name.
- If a tab has missed another's save, its next change is refused with a notice, and it catches up. If it also has changes that the browser refused, it keeps those on screen, and saves nothing until it's reloaded.

## The code

    stet run --watch    # serves the page
    stet test           # runs the tests, many of which need Chromium
    stet prove          # proves the claims
    stet release        # writes the site to site/dist

site/src/rules/ has the rules, with no state or views, and the main claims are in its well.stet, counter.stet, kitchen.stet, copies.stet, fills.stet, refills.stet, batches.stet and review.stet. In site/src/, plan.stet has the saved state, scene/ draws the counter, sheet/ is what prints, and forms/ has the dialogs.

It uses Stet's look, icons, data tables, tabs, dialogs, menus, toasts, tooltips, shortcuts and undo, the file button from uploads, and the dragging from extra/sortable. These parts were left:
- `Sortable` orders the rows of a list, and pans are fitted in two dimensions.
- A data table can turn its rows into cards on a phone. The refill times stay a table, so that a runner can read down the times.
- `MultiSelect` hides what isn't chosen. The 14 allergens are checkboxes, so that each is read against the recipe.
- extra/zoomable pans by dragging, which here moves a pan. A narrow screen scrolls the counter instead.
