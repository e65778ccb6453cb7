Time (effort is time per word, where full-rate sentences are 100%)
Band        Words  Drafting  Review  Repair  Total  Per word  Effort
new            60      8:42    0:35    0:00   9:17      9.3s    100%
75-84%         23      2:50    0:27    0:00   3:17      8.6s     93%
85-99%         36      1:52    0:00    0:00   1:52      3.1s     34%
exact          22      0:28    0:00    0:00   0:28      1.3s     14%
repetition     28      0:00    0:00    0:52   0:52      1.9s     21%
Whole job     169     13:52    1:02    0:52  15:46      5.6s     61%

Pay (the full rate is 0.12 EUR a word)
Band        Pays    Fee  Per hour  Short by  Verdict
new         100%   7.20     46.54         -  covered
75-84%       60%   1.66     30.26      0.90  UNDERPAID
85-99%       40%   1.73     55.54         -  covered
exact        25%   0.66     84.86         -  covered
repetition   10%   0.34     23.26      0.34  UNDERPAID
Whole job      -  11.58     44.07      0.65  UNDERPAID

Against 46.54 an hour, which is what the full-rate sentences earned:
  75-84% pays 60% of the word rate, and needed 93%.
  repetition pays 10% of the word rate, and needed 21%.

Note: 1:07 in merged sentences was shared out by word count.
