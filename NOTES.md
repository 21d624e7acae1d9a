# Notes

## Open questions
The brief doesn't settle these. Each has the answer that the app gives today.

1. **What is a problem at a cow's first examination?** There's no previous examination at which the foot was free of it, so it isn't new. Nothing shows that it's lingering either. It's counted apart, as "first exam". She still counts as an examined cow, so a pen of heifers on their first trim has a low share. The report says how many there are.
2. **Which look-back date does a healthy cow have?** Each kind of problem has its own period, so every examined cow is placed once for each kind, whether or not she has it. Under "Any problem" she counts in each pen that one of those dates puts her in, and as a new case only in the pen that her own problem points to.
3. **Is a cow who was examined twice one cow or two?** One. A report of several visits counts her once in each pen.
4. **May a trimmer record moves?** Yes, for a farmer who hands over a paper list. Each move says who recorded it.
5. **Can there be several trimmers?** Yes. They work as one practice: they see every farm, and share the look-back periods.

## Who may do what
| | Farmer | Trimmer | Admin |
|-|-|-|-|
| See a farm's cows, moves, visits and report | Their own farms | Every farm | Every farm |
| Add pens, record and undo moves, say that a cow has left | Their own farms | Every farm | Every farm |
| Record, correct or delete visits and findings, or change a cow's tag | No | Yes | Yes |
| Set the look-back periods | Only read them | Yes | Yes |
| Add a farm, and say who its farmers are | No | Yes | Yes |
| Invite or disable a farmer | No | Yes | Yes |
| Delete a farm, or make someone a trimmer | No | No | Yes |

Anyone can create an account. It's a farmer's, and shows no herd until a trimmer adds it to a farm.

## Rules that must always hold
- Farmers see only their own herds. Another farm looks the same to them as one that doesn't exist.
- Farmers can't alter the trimmer's findings, whether directly, by changing a visit, or by removing or retagging an examined cow.
- Only a trimmer sets the look-back periods.
- Only a trimmer adds a farm or decides who its farmers are.
- Only a farm's own farmers, or a trimmer, change its pens, cows and moves.
- A problem is new only if that foot was free of it at the cow's previous examination. If the foot had it then, it's lingering.
- A problem is traced to the pen that the cow lived in on the look-back date: the day of the examination, less the period for that kind of problem.
- A cow with no known pen on the look-back date is listed separately, and no pen is blamed for her.
- A pen's share is the examined cows with a new problem traced to it, out of all the examined cows that lived in it back then.
- A cow is in one pen on any day, and is examined at most once on any day.
- No visit or move is dated in the future.
- Every examination belongs to a visit and a cow, and every move to a cow and a pen, of the same farm.
