# Reviews

## 2027-01-08, of commit 4ad08fb

I found one bug. Everything here was seen on the built page in Chromium, with the keyboard and the mouse.

### Bug: Ctrl+Z on the dye order erases a workshop's weight, and an overweight fan is marked ready

**Input.** Start from Firebird and the default numbers, on the Dye order.

1. Under Workshop, unfold Weights, type 2500 for the shell frame and press Enter. The fan weighs 5.17 kg, against a limit of 5.00, and isn't ready.
2. Fold Weights again.
3. Type 15 under Our count for violet ostrich of 60 cm, and press Enter. The order has 182 bundles.
4. Without leaving that field, press Ctrl+Z twice.

**The right answer.** The first press takes back the 15, and the second has nothing left to undo. The fan still weighs 5.17 kg and isn't ready. Ctrl+Z is the page's key for Undo, and README.md says that "no file, example or Undo changes" the workshop's materials. SPEC.md says that a design beyond the workshop's limit is never marked ready.

**What it did.** The first press took back the 15. The second erased the 2500, and the page said 4.07 kg and "Ready to make". The focus stayed in the count's field, the weight's field was out of sight, and nothing warned of the loss. The weight was still gone after a reload.

With Weights unfolded it's the same, except that the focus jumps to the weight. If no count has been typed, one press in an empty count's field is enough. In the same way, a weight limit that had been lowered to 4 kg went back to 5, and a stored count that had been changed from 500 to 20 became 2. The Undo button, and Ctrl+Z outside a field, left the workshop alone.

### For the owner to decide

- **Should a count that's too few be ordered?** This is README.md's open question. Type 5 for that violet line, and the page orders its own 11. The dye order says so, but the shopping list just has 26 bundles of ostrich at 60 cm, where someone who typed 5 would expect 20.
- **Should a count outlast a change of bundle size?** Type 15 there, and then change the bundle size from 50 to 500. The line orders 7,500 plumes where 528 are needed. The only sign is "page's: 2" under "ours: 15".
- **Should Earlier designs show what differs?** Two Firebirds that differ only in their counts have the same name and picture, and the question before a removal gives only the name. It would be easy to remove the wrong one for good.
- **Should a design be replaced if it can't be put aside?** With the browser's storage filled by hand, opening Amazon saved it over Firebird and its 15, but couldn't save Earlier designs. The page said "Your changes couldn't be saved on this device", and after a reload that Firebird was gone.

### What I tried, and found right

- **The three sheets,** against a model written apart from the page, on 90 random designs with stores, counts, bundle sizes and prices. All 2,503 lines of the dye order agreed with the assembly card, the Bundles figure and the shopping list. Totals were right to the centavo, up to R$ 10^17.
- **Typing counts:** the ticket's five mistakes and others, fast and slow, over a count and in a blank field, and while the store's column comes and goes. Also Undo and Redo, and two tabs.
- **Saved work:** the same file twice, files that were cut short or had impossible counts, a damaged design, damaged materials, and removing an earlier design with a yes and a no. A tab with the page from before counts refused to save and said so, and no count was lost.
- **Limits:** weight and pull just within and just beyond them, and an avenue that's too narrow.
- **Size:** filling the gaps of six nearly bare rings took about a second. Earlier designs opened in half a second with 30 designs, and in 5 seconds with 300.
- **The dye order** on a phone and a small laptop, and as a PDF on A5.

I didn't try another browser or a touch screen, and only read the code for the physics and the gaps.
