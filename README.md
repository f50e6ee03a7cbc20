# Assembly line stop notices

A broker that tells each assembly station how soon a stop elsewhere will leave it without parts, or
without room for finished ones. So far, it records stops, restarts and counts.
