Sentence 1: 14 words, quoted as new, which pays 100%
  Drafting 2:08, review 0:16, repair 0:00
  2027-01-04 09:00:00 UTC  [1]  visited: 2:08 drafting
  2027-01-04 09:00:35 UTC  [1]  edited (2 times)
  2027-01-04 09:02:06 UTC  [1]  confirmed
  2027-01-04 09:02:06 UTC  [1]  copied automatically to 7
  2027-01-04 09:02:06 UTC  [1]  copied automatically to 10
  2027-01-04 14:00:00 UTC  [1]  visited: 0:16 review

Sentence 2: 26 words, quoted as new, which pays 100%
  Drafting 3:56, review 0:00, repair 0:00
  2027-01-04 09:02:08 UTC  [2]   visited: 0:22 drafting
  2027-01-04 09:02:30 UTC  [2]   split after word 11 into 2a and 2b
  2027-01-04 09:02:30 UTC  [2a]  visited: 1:31 drafting
  2027-01-04 09:02:55 UTC  [2a]  edited
  2027-01-04 09:04:00 UTC  [2a]  confirmed
  2027-01-04 09:04:01 UTC  [2b]  visited: 2:03 drafting
  2027-01-04 09:05:00 UTC  [2b]  edited
  2027-01-04 09:06:02 UTC  [2b]  confirmed

Sentence 3: 18 words, quoted as 75-84%, which pays 60%
  Drafting 2:33, review 0:27, repair 0:00
  2027-01-04 09:06:04 UTC  [3]  visited: 2:33 drafting
  2027-01-04 09:06:04 UTC  [3]  81% match suggested
  2027-01-04 09:07:00 UTC  [3]  edited (2 times)
  2027-01-04 09:08:35 UTC  [3]  confirmed
  2027-01-04 14:00:16 UTC  [3]  visited: 0:27 review
  2027-01-04 14:00:30 UTC  [3]  edited
  2027-01-04 14:00:41 UTC  [3]  confirmed

Sentence 4: 15 words, quoted as 85-99%, which pays 40%
  Drafting 0:58, review 0:00, repair 0:00
  2027-01-04 09:08:37 UTC  [4]    visited: 0:08 drafting
  2027-01-04 09:08:37 UTC  [4]    92% match suggested
  2027-01-04 09:08:45 UTC  [4+5]  merged from 4 and 5
  2027-01-04 09:08:45 UTC  [4+5]  visited: 0:50 drafting (the share of its 15 words)
  2027-01-04 09:08:50 UTC  [4+5]  edited (2 times)
  2027-01-04 09:09:50 UTC  [4+5]  confirmed

Sentence 5: 5 words, quoted as 75-84%, which pays 60%
  Drafting 0:17, review 0:00, repair 0:00
  2027-01-04 09:08:45 UTC  [4+5]  merged from 4 and 5
  2027-01-04 09:08:45 UTC  [4+5]  visited: 0:17 drafting (the share of its 5 words)
  2027-01-04 09:08:50 UTC  [4+5]  edited (2 times)
  2027-01-04 09:09:50 UTC  [4+5]  confirmed

Sentence 6: 22 words, quoted as exact, which pays 25%
  Drafting 0:28, review 0:00, repair 0:00
  2027-01-04 09:09:52 UTC  [6]  visited: 0:28 drafting
  2027-01-04 09:09:52 UTC  [6]  100% match suggested
  2027-01-04 09:10:18 UTC  [6]  confirmed

Sentence 7: 14 words, quoted as repetition, which pays 10%
  Drafting 0:00, review 0:00, repair 0:52
  2027-01-04 09:02:06 UTC  [7]  copied automatically from 1
  2027-01-04 09:10:20 UTC  [7]  visited: 0:52 repair
  2027-01-04 09:10:48 UTC  [7]  edited
  2027-01-04 09:11:10 UTC  [7]  confirmed

Sentence 8: 20 words, quoted as new, which pays 100%
  Drafting 2:38, review 0:19, repair 0:00
  2027-01-04 09:11:12 UTC  [8]  visited: 2:38 drafting
  2027-01-04 09:11:13 UTC  [8]  96% match suggested
  2027-01-04 09:12:10 UTC  [8]  edited
  2027-01-04 09:13:48 UTC  [8]  confirmed
  2027-01-04 14:00:43 UTC  [8]  visited: 0:19 review

Sentence 9: 21 words, quoted as 85-99%, which pays 40%
  Drafting 0:54, review 0:00, repair 0:00
  2027-01-04 09:13:50 UTC  [9]  visited: 0:54 drafting
  2027-01-04 09:13:50 UTC  [9]  88% match suggested
  2027-01-04 09:14:20 UTC  [9]  edited
  2027-01-04 09:14:42 UTC  [9]  confirmed

Sentence 10: 14 words, quoted as repetition, which pays 10%
  Never visited
  2027-01-04 09:02:06 UTC  [10]  copied automatically from 1
