# Mailing Consent Merger

An HTTP service that folds subscriber lists from many sources into one consent history, and explains
who may be contacted about each topic.
