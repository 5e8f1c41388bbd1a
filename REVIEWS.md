# Reviews

## 2027-01-07, at c30bbe7
Everything below was seen on the built server. Unless it says otherwise, the inputs are example/, and the query is for the A record of www.web.agency.example from 203.0.113.0/24, which usually gets oregon.

### Bugs
**1. A failed site is still returned if the health report has a control character in a string.**
- Input, while the server runs: `printf '{"virginia":"up","kansas":"up","oregon":"down: HTTP 502\r\n"}' > health.json`. A monitor script writes this if it copies a failed site's status line.
- Right answer: 192.0.2.20, kansas. A failed site is never returned. The file isn't strict JSON, but NOTES.md says that health.json "is broken only if it isn't one whole object", and even allows bytes that aren't UTF-8. With `\xff\xfe` in place of `\r\n`, it does get kansas.
- The program: 192.0.2.30, oregon, for 60 seconds, and still so 10 seconds later. It drops the whole report, with a log line and a stale line. A server that's started with the file exits with code 2.
- The report is also dropped for a raw tab, a terminal's color code, binary bytes, `"down C:\probe"`, and NaN or infinity written as `nan`, `-nan` or `+Inf`. It needn't be in that site's entry: `"oregon":"down"` is ignored beside a note that has a raw tab.

**2. With small figures, an overload isn't shared in proportion. Some sites are overloaded while another has room, or gets nobody.**
- Input: capacity.json is `{"capacity":{"virginia":6,"kansas":8,"oregon":5},"demand":{"northeast":13,"midwest":4,"west":3}}`. Those are the example's capacities in thousands, and README.md allows "any one unit". Ask for every /48 of each region's /36, and weigh the answers by that region's demand.
- Right answer: loads of about 6.3, 8.4 and 5.3. README.md says that "all are overloaded by the same factor", and NOTES.md and the explanation say "in proportion to their capacity". The same figures times 1,000 give 6.4, 8.5 and 5.1 thousand.
- The program: 7.1, 8.9 and 4.0. Virginia is at 118% of its capacity and oregon at 79%, with no warning.
- With capacities of 1, 1 and 1 and demands of 3, 1 and 0, two sites are at 200% and oregon gets nobody. With 50 sites of capacity 10 and one region with a demand of 501, four open sites got none of 20,000 networks. The error is negligible with figures in the thousands.

### For the owner to decide
Most of these are deliberate, but each could hurt a user.
1. **Reopening a window gives no short-notice line.** Oregon's window had ended a minute before, and it had just been given out for 60 seconds. Moving that window's end an hour ahead closed the site, but the log didn't say to wait. A window that's 20 seconds away when the server starts gets no line either.
2. **One mistake in maintenance.json holds up every window.** With a misspelled service in a window for kansas, oregon was given for 60 seconds during its own new window. An extra field, such as `"reason"`, does the same, which neither README.md nor NOTES.md says. There's a log line.
3. **An input file can't be a link to outside its folder,** which they don't say either. When health.json became a link to a report elsewhere that had oregon down, oregon was still given, with a log line and a stale line. At the start it's exit code 2.
4. **Old health is trusted forever.** A broken report keeps the last one in force, and a good one that's nearly a year old gets no stale line. A restart while the report is broken leaves no server at all, not even for the emergency address.
5. **The emergency address can be given while a site works.** That's so if every capacity is 0. With a minimum of 20, it's also given from 25 seconds before the last working site's window, which is the open question in NOTES.md.
6. **A subnet that's larger than a /24 goes by its first /24.** 203.0.112.0/23 gets kansas, though its only listed half is in the west.
7. **A region with no expected demand gets its nearest site even if that's full.**
8. **One site's failure moves other sites' visitors.** Oregon's moved 388 of the northeast's 4,096 networks, none of which had been at oregon.
9. **Anyone can read explanations, and use up their quota.** After 300 quick text queries the text was "busy, ask again", which has no stale lines.
10. **An empty AAAA reply can be truncated, and there's no TCP.** That took a name server and a contact of 247 characters each, and a 512-byte reply.

### Tried, with no bug found
- About 560,000 sets of A, AAAA and text queries against a separate model of which sites are open and for how long. They had random services, health, figures, windows and minimums, with tied distances and long or odd names.
- 100,000 queries, most of them damaged, and subnets from /0 to /120. Under a flood from three senders, a health change was in force in 0.13 s.
- Windows from year 0 to 9999, with offsets and fractions, and the largest lifetime, minimum and figures.
- Files that were empty, missing, folders or looping links. The folder was swapped by a rename, by a link, and by removing it and making it again.
- 20 services, 50 sites, 1,000 regions, a million blocks and 52,000 windows. That took 160 MB, and a failure was obeyed in about 0.3 s. One client, asking in turn, got 5,000 answers a second.
