# Notes

There are no open questions about the spec.

## Rules that must always hold
1. I hear about every new document that claims any of the land I'm watching, even if I was offline or the broker crashed. A document that's sent twice is announced once.
2. The land in my notice is exactly what the document and my parcel share. So I never get a notice for land that only shares an edge or a corner with mine, or that either description excepts.
3. Different wordings of the same land reach the same reviewers, in the same words. Abbreviating a township, spelling it out or adding its county and state never gives me different land, wherever the sentences end.
4. Every description that the broker writes reads back as the same land, within the limits on what a client sends.
5. A description that can't be read in full, or whose wording README.md calls ambiguous, goes to the review channel. It stays there, and gives nobody a notice, until a clerk deals with it.
6. If a document in review points at a section where I watch land, I'm alerted once for each such parcel, even if I was offline or the broker crashed. The exception is a document and a parcel that were both saved before the broker had alerts.
7. A remark in brackets never costs me an alert for a section, township or range in the list around it.
8. Each alert on a parcel that I still watch gets exactly one ending when its document leaves review, and that's never `CLEARED` if the clerk's land overlaps my parcel. When `PENDING` replies, each such alert is either in its list, or its ending has already been sent to me.
9. Only a clerk can publish. Nobody else can see or change my parcels, notices and alerts, or tell from any reply that I have alerts.

## Other rules
- An exception applies to all that comes before it in its tract, unless brackets narrow it. Without "thereof", it's a part of the section, and not of the parcel.
- A run of townships or ranges, as in "Townships 3 through 5 North", counts as a run of sections does. A run that goes backward has the same numbers as one that goes forward.
- A new watch hears nothing of earlier documents that aren't in review. Watching a parcel again after `UNWATCH` is a new watch.
- Publishing a document again, in exactly the same words, replies with its status today.
- A document that was read can't be corrected or withdrawn, so a mistake needs a new document. A located one can't be corrected either.
- A corrected or located document reaches those who are watching when it leaves review. Those who follow the review channel aren't told that it has left.
- An unacknowledged `ALERT` is sent again in the same words after its document has left review, and its ending follows it.
- A line that's acknowledged on another connection while `PENDING` is sending those before it is left out, like any acknowledged line.
- Quotas count the squares that a section has to be cut into, which is 7 for a quarter-quarter. A description's parts may add up to 20,000, and a reviewer's parcels to 100,000. A notice's description is never cut short, so it can be over the limits on what a client sends.
- Documents, open alerts and unacknowledged lines are never dropped. They're held in memory as well as on disk, and when either is full, new ones get `ERR try_again`. If memory runs out partway through a change's lines, nothing is saved and its sender's connection is reset.
- A document or a watch is saved with all of its lines at once, however many there are, and other changes wait for it.
