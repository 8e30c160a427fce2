# Plates That Overlap

A potluck, seated by taste. Record who likes each of up to five dishes, and the page slides and sizes
round platters so that their overlaps match, then seats every guest inside exactly the dishes they
like. When the circles have no place for someone, it says so and gives them a side plate.

    stet run --watch    # serves it at http://127.0.0.1:8080, and needs Node 22.15 or later
    stet release        # writes the site to site/dist

It's written in Stet, whose pages are experimental. It has been tried only in Chromium.

## Using it

- **Switch a dish** on or off, and the table rearranges itself.
- **Point** at a guest or a region for its exact count. Nobody sits in a hatched region.
- **Drag a guest** somewhere else, or click one, to change what they like. The bare cloth is for those
  who like nothing. A drop is called off on a dish's tag, on anything that lies over the picture, as the
  caption may, and outside the window. The caption says "There's no seat here" beforehand.
- **On a touch screen, hold a guest** to drag them. A lone finger lifts a face after resting on it for a
  third of a second, within ten pixels. Until then the page scrolls and zooms, and a tap opens the card. A
  second finger, anywhere, calls the move off. A pen on such a screen counts as a finger.
- **Unfold into bars** for the exact picture. The line under each bar is what its area suggested.
- **Best pair** says which two dishes to make. **Guests** and **Menu** edit the party, and work by
  keyboard too. **New potluck** has an empty table and three samples.
- A name is changed by Enter or by leaving its field. A click or tap that leaves it also does what it was
  on, after the rename and as a step of its own to undo. Nothing moves until the button is let go.
- The party is saved in this browser, and Undo (Ctrl+Z) takes back up to 200 changes until the page
  is left, or another tab changes the party. **Copy link** puts the whole party in a link, names and all.
- A sample or a link asks before it replaces the host's own work. The tab where they press Replace keeps
  that party until the page is left or reloaded, whatever happens in any tab, and New potluck offers
  **Bring back the replaced potluck**. That's a replacement like any other, so if it asks, the two
  parties change places. Replacing an untouched sample asks nothing, and leaves the kept party alone.
- **Paste a sheet** takes guests, dishes and tastes from a spreadsheet, and **Copy sheet** gives them
  back. Their rules are below.
- What's typed in a form stays through a reload, until it's added or the tab is closed.
- Tabs share the party. One that has slept through another's changes catches up at the next edit, and
  asks for that edit again.

Three rules must always hold:

- Scrolling and zooming never change the party.
- The last party that the host agreed to replace can be brought back, whole, until they leave that page.
- A click acts on what was pressed, even if it ends a rename.

## Sign-up sheets

Four rules must always hold:

- Apply does exactly what the preview showed, or nothing. What the sheet doesn't answer stays as it was.
- Applying the same sheet again, with the same choices, changes nothing.
- Any party's copied sheet, pasted on an empty table, gives the same guests, dishes and tastes in the
  same order.
- An answer under a question goes to the dish in its brackets, and to no other.

**Reading**

- Cells are separated by tabs if the first line that isn't blank has one, and otherwise by commas. They
  may be quoted as in CSV, and are trimmed. Blank rows are skipped, and missing cells are blank, as is
  one that draws nothing. A quote is *broken* if it opens a cell and never closes, or has text after it
  closes. One in the middle of a plain cell is just a letter, since spreadsheets copy it that way.
- The first row has the heads. The names are in the first column that's headed Name, or else in the
  first column, unless the host chooses another.
- Yes, y, x, 1, true and ✓ mean "likes", and no, n, 0 and false mean "doesn't", in any case. A blank
  keeps the recorded taste, and means "doesn't" where there's none.
- Each other column with a head has a tick box, and only ticked ones are read. It starts ticked if it
  names a dish on the menu. Otherwise it's a new dish, and starts ticked unless it holds something that
  isn't an answer, or has rows that are all blank. Each column that's left out says why.
- A head that ends in square brackets, such as `Would you eat? [Tacos]`, is a *question*. It stands for
  the dish that's named after the `[` that pairs with its final `]`, trimmed, whatever comes before. If
  those brackets are blank, or that `]` has no partner, it's a plain head.
- A question's dish does all that a plain head does, and is all that the preview names. Its tick box has
  the whole head and says which dish it stands for, in the menu's spelling if it's there. Problems give
  the whole head. The row of heads and the column of names are found by whole cells.
- A choice stays with its whole head while the text is edited, and is forgotten when the text is emptied.
- Names match by the rule for a name that's taken, and keep their first spelling. If a guest has several
  rows, later answers win, cell by cell.

**The preview and Apply**

- The preview names the new dishes, the new guests with their tastes, each taste that changes, and anyone
  with several rows, and counts the sheet's unchanged guests. It follows the text, the choices and the
  party. The text and the choices outlast closing the dialog or a reload, until they're applied.
- These are problems: a ticked cell that's neither an answer nor blank, a blank or overlong name, two
  ticked columns for one dish, a broken quote, over five dishes or 200 guests in the end, and a first row
  that has an answer and no Name. Each is listed with its row, as a spreadsheet numbers it, and its head.
  Without heads there's no preview. Apply is off while there's a problem, or nothing would change.
- Apply is one edit, with one Undo. New guests and dishes go last, in the sheet's order. New dishes are
  switched on, and those that are off take answers and stay off. Nothing is removed or renamed.
- If a name in the form for new guests has a tab between two words, Add guest moves the form's text to
  Paste a sheet, in place of any that was there, and adds nobody. A tab at a name's start or end, as
  after a comma, is trimmed.

**Copying**

- Copy sheet gives tab-separated text, headed by Name and every dish in the menu's order, with a row of
  yes and no for each guest, oldest first. It says whether the browser let it copy.
- Names are as typed, but are quoted where that's needed, and get a ' where a spreadsheet could run them
  as a formula. Pasting takes that mark off.
- A dish whose own name would pass for a question is put in brackets, so `Rice [fried]` is headed
  `[Rice [fried]]`. That's also how to head it by hand, since a bare `Rice [fried]` stands for "fried",
  whatever is on the menu.
- Brackets can't hold such a name if its own don't all pair up. Its head then ends in a ', as in
  `Dip :] [hot]'`, and a name that looks like that head gets one more. Pasting takes one ' off such a
  head, and off no other.
- A browser's text field turns a carriage return into a line feed, so a name that has one comes back
  with the other. Only a link or a save that was written by hand can hold such a name.

## Telling guests and dishes apart

Two texts *read the same* if they differ only in case, invisible characters, the width of a gap, or
how a letter was typed. The common Cyrillic and Greek twins of Latin letters count as those letters, in
either case, so в reads as b because В looks like B. Likenesses that depend on the font, such as I and l,
aren't caught.

- **No two faces read the same.** A face has a short form of its name, such as "Sam", "Ana S" or
  "Barth…". If that clashes, it has the name's first three letters and up to three later ones, as in
  "Mar Gom" and "Chr…ine", or the whole of a name that has up to seven. It prefers letters that no
  other clashing name offers, then the start of a word, then the end of the name. If all of those are
  taken, it keeps its short form, with a number if need be, as in "Al B" and "Al B #2". The texts
  depend only on the names and their order. The names beside the faces in the bars follow the same rule.
- **No two dishes read the same.** A dish's name is always shown whole, and is wrapped or set smaller
  to fit. If two read the same, or differ only in spaces, the later one gets a number. "Rice + beans" is
  put in quotes if Rice or Beans is a dish too. What's saved and shared is the name as it was typed.
- **Every box names its dish,** beside it or at the head of its column.
- **A card never passes to another guest.** It closes when its guest goes, and when the party is
  replaced, by a sample, a link, or Undo or Redo of either. Another tab's save closes it if that changes
  the guest's name, or both the menu and who's coming, unless it only adds to the ends of both, as a
  sheet does, or takes that back.
- **No pointer line is drawn over a tag's words,** and no dish's head touches the guest list's sort arrow.

## The rules, and how far each is checked

The layout code is a search in floating point, and isn't proved. All that it can do is propose
platters and seats. The rules in site/src/rules check each proposal in whole numbers, and give a side
plate to any group whose seats would mislead.

**Proved about the seating,** for any party and any proposal:

- Guests who like just the same served dishes make a *group*. Every guest is in exactly one, and has
  one seat.
- A seat among the platters is wholly inside each served platter that its guest likes, and wholly
  outside the other served ones. No two such seats overlap. Any other seat is wholly on a side plate,
  whose combination is just the served dishes that its guest likes.
- A group gets a side plate only if it likes nothing that's served, or the search didn't find it true
  seats. That doesn't prove that no circles could have seated it.
- A combination's group has exactly the guests with that combination, so its count is exact, and so
  are the counts that the platters are sized by. The largest group comes first.
- The table and the bars each have exactly one face for every guest, and each group has one bar.

Drawing all this is only tested: where each face lands on the screen, the side plates' labels, the
bars' lengths, and the numbers that are shown.

**Proved about the pairs:**

- With two dishes or more there's a recommended pair, and no two dishes on the menu please more guests.
- The ranking lists every pair just once, with the true numbers who like either and both, and in the
  order that's given below, ties included.

These stop at the ranking. Counting the ties in it, and wording the advice, are only tested.

**Proved about the host's record:**

- Only dishes on the menu can be liked or served.
- Each edit does what was asked, and leaves everything else as it was. So a tick or a new guest keeps
  the tastes for dishes that are switched off, removing a dish leaves the other switches and tastes,
  and moving a guest changes only what that guest thinks of the served dishes.
- A guest or a dish is added or renamed unless the name is blank, too long or taken, or there's no
  room for another. A refused edit changes nothing. Telling which names look blank is only tested.
- No method of `Party`, even one that's written later, can lose a guest or a dish unless it's the one
  that removes them. Likewise, a name or a picture is changed only by its own edit, only a tick or a
  move changes what a guest thinks of a dish on the menu, and only serving flips a dish's switch.

These cover the methods that edit a party, in rules/party.stet, though a plain function in that file
could go around them. They don't stop the whole party from being replaced, as it is by Undo, a sample,
a link or another tab. Those are only tested, as are saving, getting a replaced party back, and that
each control asks for the right edit.

**Proved about the names,** for any party:

- Each guest gets one text for their face, and no two of those read the same. Nor do two of the names
  in the bars. A face whose short form clashes with no other keeps it.
- No two dishes' names to show read the same, and each dish keeps its slot and its picture.

Telling which texts read the same is only tested, though that covers every letter that has two cases. So
are making the short forms, choosing letters before a number, keeping a dish's name whole, and drawing
each text in the right place.

**Proved about a sheet's heads:**

- A question stands for the trimmed name in its final pair of brackets. Any other head stands for itself,
  or for itself without a final '. Each column has the dish that its own head stands for.
- The head that's chosen for a dish in a copied sheet stands for that dish, whatever its name.

Telling which brackets look blank, and which heads lose a ', is only tested. So is that a copied head
comes through its quoting unchanged.

**Proved about a pasted sheet,** once it has been cut into cells and its columns are chosen:

- No answer or dish is made up. Each answer that's read comes from one of that guest's rows, in a ticked
  column that stands for that dish. Each dish that's read has such a column.
- The preview is worded from a *plan*. Of the guests and dishes that were read, the plan adds just those
  that the party hasn't got, in order. It changes just the tastes whose answers differ from the record.
- If Apply goes through, it does that plan and no more. The old guests and dishes keep their names and
  places, the old dishes their pictures and switches, and the new dishes are on. Every taste that
  wasn't answered stays as it was.
- After that, the same answers plan no change.

It isn't proved that the whole sheet is read. These are only tested:

- That the guests who are read are just the sheet's, that no answer is missed, and that later answers win.
- Cutting the text into cells, choosing the columns, and telling which words are answers.
- Finding the problems, and wording the preview.
- That an Apply that's on does go through, and that the same text gives the same answers the second time.

**Checked at run time:** a party that's read from storage or a link is refused if it has over 200
guests, repeats a guest's id or a dish's slot, or likes or serves a dish that isn't on its menu. A
link's names and pictures are checked too.

**Only tested:**

- That the page draws what the rules decided: the scaling, the labels, the bars and every figure.
  Tests measure the picture in Chromium, for all 32 settings of the first sample's switches, and for
  parties of 1 to 200 at the widths of a laptop and a phone. Without a browser, they check the table
  and the bars for 150 random parties. They also check that no guests overlap on a side plate, and
  that side plates keep their guests off the platters.
- That text stays in its face, tag, switch or column, and that each box is named. Tests measure long,
  wide and look-alike names in Chromium, at the widths of a laptop and a phone. The meter's contrast is
  worked out from the style sheets.
- Sheets, from the text to the party. A thousand random sheets, with plain heads and questions, are
  compared with retyping them, and then pasted again. Four thousand parties with awkward names, half of
  them full of brackets, are copied and pasted back. The dialog is tried by keyboard, by touch and in two
  tabs. A browser's refusal to copy isn't tested.
- That pointer lines miss the other tags' words on a phone, for 200 random parties with long dishes.
  One that found no way round would go under the tag. The guest list's heads are measured in Chromium.
- The card, against each way to replace a party, and the notice for a save that can't be read.
- That the search is any good. The proofs would allow it to put everyone on side plates. In the tests,
  three dishes never need a side plate, and nor do three tastes among five dishes. Beyond that, it may
  set a group aside that another layout could have seated. It does so in up to 2% of the test parties
  that circles are known to have room for, but other parties fare worse. In a review, it did so for
  about one in five with four tastes among five dishes.
- The areas of the platters that the host finally sees. In the tests, two dishes that have fans are
  over 98% right, or over 80% if a thin crescent has to be widened for a seat. Parties that three to
  five circles can show are over 96% right on average, and over 80% at worst. In all of those, a dish
  with a fifth more fans than another has the larger platter. Where circles can't show the party, it
  may not, and the areas can be far off. Random five-dish parties are over 72% right on average.
- How right the areas are said to be. That's the share of the area that lies in the right region, if
  all of it stands for the guests who like something. A test measures it on the screen.
- Editing, dragging, saving, Undo and links. Random sessions of edits are compared with a plain record
  after every step, and then undone. Each way to edit is tried in a tab that has missed a save, and each
  field for a name is tried with a reload.
- That scrolling and zooming change nothing, with random swipes, and a second finger at each point of a
  move. Touch is emulated. That a pinch does zoom, and that a swipe on a stalled page stays a swipe, were
  tried only by hand. No real phone or pen has been tried.
- A click or tap that ends a rename. Each kind of control is compared with pressing Enter first.
- Bringing back a replaced party, after random sessions in two tabs, and after 201 changes.
- Where a guest can be dropped. Random points in three sizes of window are compared with what's drawn
  there. A drop outside the window isn't tested.

## Other rules and limits

- A pair *pleases* a guest who likes at least one of the two. Ties go to the pair that more guests
  like both of, then to the one whose first dish is earlier on the menu, and then to the one whose
  second is. Dishes that are switched off still count.
- Guests who like none of the served dishes get a side plate labeled "None of these". A dish that's
  called None of these shares that label.
- A true seat comes before a true area, so the platters bend to fit one more guest in. A group that
  the first layouts leave out is squeezed in, unless that costs over ten points of accuracy and leaves
  the areas under 55% right. With up to three tastes, there's no such limit. Faces don't shrink for a
  seat. Where circles can't show a party, a dish with more fans may get the smaller platter.
- Dishes with just the same fans have platters that coincide, and share the rim in stripes.
- A party has up to 200 guests. Names have up to 30 letters and 1,200 bytes, and two guests or two
  dishes can't share one. A name that draws nothing counts as blank.
- Turkish İ and ı aren't matched with i and I. Names that differ in a gap or a kind of apostrophe are
  different names.
- A sheet's first row is always its heads, and a line break there can hide its tabs. Two stray quotes can
  join rows.
- In the form for new guests, commas always split names, and renaming a dish unticks it.
- The same counts always give the same platters, so Undo and links bring back the same picture.
- With very wide dish names in a short window, the caption can flicker under the pointer.
- On a phone, the caption may be below the screen during a drag.
- A browser that's killed may lose its last minute of saves.
- A saved party that can't be read gives way to the sample, with a notice that stays until it's
  dismissed or the party is changed. That change moves the old text to the key `party.unread`. Until
  then, each visit has the notice. A link that opens over such a save gives a shorter one.
- A saved party whose ids are over half the largest Int has its guests numbered afresh as it's read.

## The code

| In site/src | |
|-|-|
| rules/ | The party, its groups, the seating and the pairs, with most of the claims |
| layout/ | The search: exact region areas, platters that move as if guests were air pressure, and then guests who jostle for seats |
| picture/ | Where each thing goes in the SVG, as a table or as bars, and what it's called, with the claims that no face is lost and no two names read the same |
| sheet/ | Copying a sheet, and pasting one: its cells, its heads, its columns, its replies, and the plan that's previewed and applied |
| state/, views/ | The vars, and the markup with its styles |

`stet prove` checks the claims, and `stet test` runs the tests, many of which need Chromium.

The page uses Stet's look, data_table, undo, dialog, menus, tabs, toasts, tooltips, shortcuts and
icons. It leaves out five parts that might have fitted:

- **zoomable,** because dragging already moves guests. In a large party the faces are small, so
  pointing at one gives its name.
- **MultiSelect** for a guest's dishes, since five checkboxes take one click each and line up in a list.
- **data_table for the pairs,** which are a ranked list of buttons whose order is the point. The guest
  list does use it.
- **data_table for a sheet's preview,** which is a few lists of sentences, so that it wraps on a phone.
- **data_table's clipboard_text,** which reads only tabs, can't report a broken quote, and leaves a
  guest called +1 unmarked. Sheets use Stet's csv instead.
