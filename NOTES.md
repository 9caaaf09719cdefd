# Notes

## Open questions
- **What if a title is usually later than its publisher's deadline?** The spec wants claims drafted
  before the deadline, and none before an issue is overdue, but doesn't define overdue. Waiting out
  the usual delay would forfeit every claim on such a title. So an issue counts as overdue a week
  before its deadline at the latest, even if it may still be in the post.
- **May a claim go out after the deadline?** We assume not. An unsent draft lapses, and the issue
  stays on the renewal report as missing.
- **Does the library take several copies of a title?** We assume one, so a title's subscriptions
  can't overlap. Enter a second copy as a second title.
- **Is the library owed the issues that a publisher drops?** We assume that the pattern says what's
  owed. If a monthly turns quarterly, the price is spread over the issues that remain.

## Rules that must always hold
1. A combined issue satisfies every number it covers, and no others.
2. An issue isn't claimed before it's overdue, unless a later one has arrived.
3. Changing a publishing pattern never alters an issue that's already checked in.
4. A missing issue gets a draft claim before the publisher's deadline, and never has two claims open.
5. The renewal report lists every issue that's missing, and none that we hold.
6. No issue is credited twice, and credits never come to more than was paid.
7. An agent sees and answers only the claims that were sent to their own agency.
