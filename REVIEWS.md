# Reviews
Each describes the server at its commit. All three bugs below have since been fixed, and so have the gaps about a reopened window and a figure such as `3000.0`.

## 2027-01-07, at c30bbe7
Everything below was seen on the built server. Unless it says otherwise, the inputs are example/, and the query is for the A record of www.web.agency.example from 203.0.113.0/24, which usually gets oregon.

### Bugs
**1. A failed site is still returned if the health report has a control character in a string.**
- Input, while the server runs: `printf '{"virginia":"up","kansas":"up","oregon":"down: HTTP 502\r\n"}' > health.json`. A monitor script writes this if it copies a failed site's status line.
- Right answer: 192.0.2.20, kansas. A failed site is never returned. The file isn't strict JSON, but NOTES.md says that health.json "is broken only if it isn't one whole object", and even allows bytes that aren't UTF-8. With `\xff\xfe` in place of `\r\n`, it does get kansas.
- The program: 192.0.2.30, oregon, for 60 seconds, and still so 10 seconds later. It drops the whole report, with a log line and a stale line. A server that's started with the file exits with code 2.
- The report is also dropped for a raw tab, a terminal's color code, binary bytes, `"down C:\probe"`, and NaN or infinity written as `nan`, `-nan` or `+Inf`. It needn't be in that site's entry: `"oregon":"down"` is ignored beside a note that has a raw tab.

**2. With small figures, an overload isn't shared in proportion. Some sites are overloaded while another has room, or gets nobody.**
- Input: capacity.json is `{"capacity":{"virginia":6,"kansas":8,"oregon":5},"demand":{"northeast":13,"midwest":4,"west":3}}`. Those are the example's capacities in thousands, and README.md allows "any one unit". Ask for every /48 of each region's /36, and weigh the answers by that region's demand.
- Right answer: loads of about 6.3, 8.4 and 5.3. README.md says that "all are overloaded by the same factor", and NOTES.md and the explanation say "in proportion to their capacity". The same figures times 1,000 give 6.4, 8.5 and 5.1 thousand.
- The program: 7.1, 8.9 and 4.0. Virginia is at 118% of its capacity and oregon at 79%, with no warning.
- With capacities of 1, 1 and 1 and demands of 3, 1 and 0, two sites are at 200% and oregon gets nobody. With 50 sites of capacity 10 and one region with a demand of 501, four open sites got none of 20,000 networks. The error is negligible with figures in the thousands.

### For the owner to decide
Most of these are deliberate, but each could hurt a user.
1. **Reopening a window gives no short-notice line.** Oregon's window had ended a minute before, and it had just been given out for 60 seconds. Moving that window's end an hour ahead closed the site, but the log didn't say to wait. A window that's 20 seconds away when the server starts gets no line either.
2. **One mistake in maintenance.json holds up every window.** With a misspelled service in a window for kansas, oregon was given for 60 seconds during its own new window. An extra field, such as `"reason"`, does the same, which neither README.md nor NOTES.md says. There's a log line.
3. **An input file can't be a link to outside its folder,** which they don't say either. When health.json became a link to a report elsewhere that had oregon down, oregon was still given, with a log line and a stale line. At the start it's exit code 2.
4. **Old health is trusted forever.** A broken report keeps the last one in force, and a good one that's nearly a year old gets no stale line. A restart while the report is broken leaves no server at all, not even for the emergency address.
5. **The emergency address can be given while a site works.** That's so if every capacity is 0. With a minimum of 20, it's also given from 25 seconds before the last working site's window, which the owner has since confirmed.
6. **A subnet that's larger than a /24 goes by its first /24.** 203.0.112.0/23 gets kansas, though its only listed half is in the west.
7. **A region with no expected demand gets its nearest site even if that's full.**
8. **One site's failure moves other sites' visitors.** Oregon's moved 388 of the northeast's 4,096 networks, none of which had been at oregon.
9. **Anyone can read explanations, and use up their quota.** After 300 quick text queries the text was "busy, ask again", which has no stale lines.
10. **An empty AAAA reply can be truncated, and there's no TCP.** That took a name server and a contact of 247 characters each, and a 512-byte reply.

### Tried, with no bug found
- About 560,000 sets of A, AAAA and text queries against a separate model of which sites are open and for how long. They had random services, health, figures, windows and minimums, with tied distances and long or odd names.
- 100,000 queries, most of them damaged, and subnets from /0 to /120. Under a flood from three senders, a health change was in force in 0.13 s.
- Windows from year 0 to 9999, with offsets and fractions, and the largest lifetime, minimum and figures.
- Files that were empty, missing, folders or looping links. The folder was swapped by a rename, by a link, and by removing it and making it again.
- 20 services, 50 sites, 1,000 regions, a million blocks and 52,000 windows. That took 160 MB, and a failure was obeyed in about 0.3 s. One client, asking in turn, got 5,000 answers a second.

## 2027-01-07, again, at 8fbc6bf
This review looked where the one above didn't, on the built server, with the same usual inputs and query. The code hasn't changed, so the two bugs above are still open.

### Bugs
**1. A large broken health.json holds up every query for seconds, again and again, until it's replaced.**
- Input, while the server runs: `yes "$(cat health.json)" | head -c 1000M > new && mv new health.json`. Then send 100 queries a second for 30 seconds. A monitor that appends its reports with `>>` makes such a file. With 50 sites, 20 services and a report each second, it would reach 200 MB in under 4 hours, and this size in 17.
- Right answer: 192.0.2.30 at once, from the last good contents, as with a small broken file. NOTES.md's rule 7 says that no broken update of a file stops the server from answering, and README.md says that a change takes effect within a second.
- The program: 2,168 of the 3,000 answers took over a second, and the slowest took 7 seconds. Four of five changes to maintenance.json took over 3 seconds to come into force. It used 4 GB, up from 2 MB. The log has one line, about a syntax error.
- At 20 MB the slowest answer took 0.1 s, and at 200 MB it took 1.4 s. With the file padded to 2,500 MB by `truncate`, it took 13 s, and the server used 10 GB. A broken capacity.json of 1,000 MB held answers up for only 0.3 s.
- A file that's far larger than memory ends the server, though that's much less likely. After `truncate -s 1T` on health.json or maintenance.json, it exited with code 102 and `stopped: Memory`.

### For the owner to decide
1. **A monitor's own error can send everyone to the emergency site.** A health.json of `{"error":"rate limited"}` or `{}` gets 192.0.2.99, since no site has an entry. The log says only that the file is in force, as it does for good news.
2. **A whole number that's written as `3000.0` or `5e3` gets capacity.json refused,** which neither README.md nor NOTES.md says. A forecast script may well write one. With a demand of `3000.0`, oregon was still given though its new capacity was 0. There's a stale line and a log line, which doesn't name the figure.
3. **With `--inputs .`, a folder that's swapped by a rename isn't noticed.** The server goes on reading the old one, so oregon was given though the new report had it down, with no log line or stale line. Naming the folder by its path avoids that.
4. **A restart with a shorter lifetime forgets the answers that are still alive.** Oregon was given for 3,600 seconds. After a restart with 60, a new window that was two minutes away got no short-notice line.
5. **A private subnet overrides the resolver's own address.** A resolver in the northeast that passes on 10.1.2.0/24 is steered as the default region.
6. **A long list of name servers can't be fetched in 512 bytes, and there's no TCP.** With twelve names like ns1.dns-east.agency.example, an NS query without EDNS got a truncated reply.

### Tried, with no bug found
- 60,000 addresses and whole explanations against a separate model of regions, distances and shares, which took only the hash from the server. The 300 topologies had nested blocks from /0 to /24 and /48, and places at the poles and on the date line.
- 25,000 rounds of damage to all three changing files, each with a SIGHUP. Nothing panicked, no memory or descriptors leaked, and the stale lines went with the repair.
- Health reports with comments, a byte-order mark, half a surrogate pair and 200,000 levels of nesting. Windows with bare dates, no time zone or Unix times, and odd blocks and addresses, which were refused and not misread.
- Links within the folder, swapped as Kubernetes does it, odd folder names, and a change that kept the file's size and time. A file that was rewritten or touched about 1,000 times a second was still read. Only a loop with no pause kept one from being read, with a stale line.
- Floods of up to 45 seconds, from ever new senders, of 4 KB queries, and with 52,000 windows. A health change was always in force in about 0.3 s or less, and SIGTERM still worked.
- An explanation at every reply size from 512 to 1,232 bytes, a host that's the origin, other record types, source port 0 and listening on IPv6.
- A second server on the same port, a log that can't be written, 50,000 SIGHUPs, and a process that was paused for 35 seconds.
