# Notes

## Open questions
- Is a county in doubt when a comma follows the township's period, as in "R. 4 W., Adams County, and the E1/2 of Sec 1, except …"? No sentence ends in a comma, so it's read as one tract, as "R4W., and" is.
- Must a document that went to review before there were alerts keep exactly the sections that it pointed at? None were saved with it, so a new watch searches it by today's rules, and it gains those that a remark or an address used to hide.

## Rules that must always hold
1. I hear about every new document that claims any of the land I'm watching, even if I was offline or the broker crashed.
2. I never get a notice for land that only shares an edge or a corner with mine, or that either description excepts.
3. The land in my notice is exactly what the document and my parcel share.
4. Different wordings of the same land reach the same reviewers, in the same words.
5. A description that can't be read in full goes to the review channel, and stays there until a clerk deals with it.
6. Only a clerk can publish, and nobody else can see or change my parcels and notices.
7. A document that's sent twice is announced once.
8. Wording that README.md calls ambiguous goes to review, and gives nobody a notice until it's corrected.
9. Abbreviating a township or spelling it out never gives me different land.
10. Every description that the broker writes reads back as the same land, within the limits on what a client sends.
11. If a document in review points at a section where I watch land, I'm alerted once for each such parcel, even if I was offline or the broker crashed. The exception is a document and a parcel that were both saved before the broker had alerts.
12. Each alert on a parcel that I still watch gets exactly one ending when its document leaves review, and that's never `CLEARED` if the clerk's land overlaps my parcel.
13. Nobody else can see my alerts, or tell from any reply that I have them.
14. Adding its county and state to a description never gives me different land, wherever the sentences end.
15. When `PENDING` replies, each document that has alerted a parcel that I still watch is either in its list, or its ending has already been sent to me.
16. A remark in brackets never costs me an alert for a section, township or range in the list around it.

## Other rules
- An exception without "thereof" is a part of the section, and not of the parcel. It has to lie inside what's left of the land, and leave some of it.
- An exception applies to all that comes before it in its tract, unless brackets narrow it. A semicolon or a sentence's period ends a tract, unless "except" follows.
- A part never takes its section from beyond the township that follows it, so the SW1/4 in "Sec 12 and the SW1/4, T3N R4W, and the NW1/4 of Sec 5" has none. Nor does the N1/2 in "Sec 36; the N1/2 of T3N R4W, except the NE1/4 of Sec 12".
- An abbreviation's period can end a tract only where it closes a township, so the one in "qtr." never does.
- In README.md's rule for a county after an abbreviation's period, a county raises no doubt before a closing bracket or an exception in brackets, or where its township heads the sections.
- An apostrophe that isn't in a county's name makes a text's problem `unknown_word`, whatever else is wrong with it.
- In README.md's rule for a list that ends in "of the", "all of the N1/2" counts as "the N1/2", on either side, and "thereof" counts as an "of". The earlier part may be a group in brackets, and its ground is what its own exceptions leave.
- In README.md's rule for "thereof" after another exception, a break before a township counts, as in "; all in T3N R4W, except", but an abbreviation's period doesn't, as in "R4W. Except". A "thereof" that's in a later exception's own exception, as in "less the SW1/4 (less the N1/2 thereof)", doesn't make it ambiguous.
- In README.md's rule for a comma after a whole section, "all" only counts for the "Sec" or "Secs" just after it, so "all of Sec 11, Sec 12, NE1/4 and SE1/4, Sec 13" is ambiguous.
- In README.md's rule for a shared "of", "in" counts as "of", and a group such as "(N1/2 and SW1/4) of the NE1/4" counts as a fraction of another. An item's own exception in brackets makes no difference, but brackets around the whole of either item leave no "of" to share.
- A new watch is alerted to documents that are still in review, and hears nothing of other earlier ones. Watching a parcel again after `UNWATCH` is a new watch.
- Saved parcels, documents and notices keep their land and status, even if their words would be read another way today. A document that was saved with the sections that it points at keeps those too.
- A corrected or located document reaches those who are watching when it leaves review. A located one can't be corrected later.
- An unacknowledged `ALERT` is sent again in the same words after its document has left review, and its ending follows it.
- A line that's acknowledged on another connection while `PENDING` is sending those before it is left out, like any acknowledged line.
- Publishing a document again, in exactly the same words, replies with its status today. A document that was read can't be corrected or withdrawn, so a mistake needs a new document.
- A run of townships or ranges, as in "Townships 3 through 5 North", counts as a run of sections does. A run that goes backward has the same numbers as one that goes forward.
- Those who follow the review channel aren't told when a document leaves it.
- Quotas count the squares that a section has to be cut into, which is 7 for a quarter-quarter. A description's parts may add up to 20,000, and a reviewer's parcels to 100,000. A notice's description is never cut short, so it can be over the limits on what a client sends.
- Documents, open alerts and unacknowledged lines are never dropped. They're held in memory as well as on disk, and when either is full, new ones get `ERR try_again`. If memory runs out partway through a change's lines, nothing is saved and its sender's connection is reset.
- A document or a watch is saved with all of its lines at once, however many there are, and other changes wait for it.
