# Land Description Watch

A TCP broker that reads the land descriptions in newly recorded documents, and notifies the title reviewers whose parcels they overlap.
