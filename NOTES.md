# Notes

## Open questions about the spec

1. **Can a narrow sign-up follow a broad opt-out?** Someone leaves `news`, and certainly later signs
   up for `news.sport`. We take "that topic" to be the topic of the mailing, so they may be contacted
   about `news.sport` and what's beneath it, and about nothing else in `news`. The stricter reading
   would keep them out until they signed up for all of `news` again.
2. **Can an opt-out with no date ever be overridden?** We say no, since no sign-up is certainly later.
   The time of its upload would bound it, but then the order of imports would change the audience.
3. **Does a broad sign-up cover a topic that's added later?** We say yes, so only a reviewer may add
   a topic.
4. **Does an opt-out count before its batch is accepted?** We say no, as for any other row. So review
   batches promptly, and don't reject one without uploading its opt-outs again.
5. **Can an accepted batch be undone, or a person be erased?** The spec asks for neither, so the
   history only grows.

## Rules that must always hold

1. Nobody is in an audience without a sign-up that covers its topic.
2. An opt-out stands unless a sign-up covering that topic is certainly later.
3. Leaving a broad topic also stops every topic beneath it.
4. Importing the same lists in any order gives the same audience.
5. A batch counts only once a reviewer other than its uploader accepts it, and accepting it does just
   what its preview showed.
6. Every exported address comes with its evidence, and accepted evidence is never changed or lost.
7. Only people who were given a role can see or change anything.
