# Notes

## Open questions
- Should a reviewer who starts watching a parcel hear about documents published before that? The spec speaks of new claims, so today they don't.
- Who reads the review channel? Today any clerk or reviewer may, since recorded documents are public, and only a clerk takes a document off it.
- Can one broker cover more than one principal meridian? Today a meridian's name is read and ignored, so townships with the same numbers match. That can send a notice too many, and never one too few.

## Rules that must always hold
1. I hear about every new document that claims any of the land I'm watching, even if I was offline or the broker crashed.
2. I never get a notice for land that only shares an edge or a corner with mine, or that either description excepts.
3. The land in my notice is exactly what the document and my parcel share.
4. Different wordings of the same land reach the same reviewers, in the same words.
5. A description that can't be read in full goes to the review channel, and stays there until a clerk deals with it.
6. Only a clerk can publish, and nobody else can see or change my parcels and notices.
7. A document that's sent twice is announced once.
