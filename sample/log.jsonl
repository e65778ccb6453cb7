{"at": "2027-01-04T09:00:00Z", "event": "visit", "segment": "1"}
{"at": "2027-01-04T09:00:35Z", "event": "edit", "segment": "1"}
{"at": "2027-01-04T09:01:35Z", "event": "edit", "segment": "1"}
{"at": "2027-01-04T09:02:06Z", "event": "confirm", "segment": "1"}
{"at": "2027-01-04T09:02:06Z", "event": "copy", "from": "1", "to": "7"}
{"at": "2027-01-04T09:02:06Z", "event": "copy", "from": "1", "to": "10"}
{"at": "2027-01-04T09:02:08Z", "event": "visit", "segment": "2"}
{"at": "2027-01-04T09:02:30Z", "event": "split", "segment": "2", "after_word": 11, "left": "2a", "right": "2b"}
{"at": "2027-01-04T09:02:55Z", "event": "edit", "segment": "2a"}
{"at": "2027-01-04T09:04:00Z", "event": "confirm", "segment": "2a"}
{"at": "2027-01-04T09:04:01Z", "event": "visit", "segment": "2b"}
{"at": "2027-01-04T09:05:00Z", "event": "edit", "segment": "2b"}
{"at": "2027-01-04T09:06:02Z", "event": "confirm", "segment": "2b"}
{"at": "2027-01-04T09:06:04Z", "event": "visit", "segment": "3"}
{"at": "2027-01-04T09:06:04Z", "event": "suggestion", "segment": "3", "similarity": 81}
{"at": "2027-01-04T09:07:00Z", "event": "edit", "segment": "3"}
{"at": "2027-01-04T09:08:10Z", "event": "edit", "segment": "3"}
{"at": "2027-01-04T09:08:35Z", "event": "confirm", "segment": "3"}
{"at": "2027-01-04T09:08:37Z", "event": "visit", "segment": "4"}
{"at": "2027-01-04T09:08:37Z", "event": "suggestion", "segment": "4", "similarity": 92}
{"at": "2027-01-04T09:08:45Z", "event": "merge", "left": "4", "right": "5", "into": "4+5"}
{"at": "2027-01-04T09:08:50Z", "event": "edit", "segment": "4+5"}
{"at": "2027-01-04T09:09:35Z", "event": "edit", "segment": "4+5"}
{"at": "2027-01-04T09:09:50Z", "event": "confirm", "segment": "4+5"}
{"at": "2027-01-04T09:09:52Z", "event": "visit", "segment": "6"}
{"at": "2027-01-04T09:09:52Z", "event": "suggestion", "segment": "6", "similarity": 100}
{"at": "2027-01-04T09:10:18Z", "event": "confirm", "segment": "6"}
{"at": "2027-01-04T09:10:20Z", "event": "visit", "segment": "7"}
{"at": "2027-01-04T09:10:48Z", "event": "edit", "segment": "7"}
{"at": "2027-01-04T09:11:10Z", "event": "confirm", "segment": "7"}
{"at": "2027-01-04T09:11:12Z", "event": "visit", "segment": "8"}
{"at": "2027-01-04T09:11:13Z", "event": "suggestion", "segment": "8", "similarity": 96}
{"at": "2027-01-04T09:12:10Z", "event": "edit", "segment": "8"}
{"at": "2027-01-04T09:13:48Z", "event": "confirm", "segment": "8"}
{"at": "2027-01-04T09:13:50Z", "event": "visit", "segment": "9"}
{"at": "2027-01-04T09:13:50Z", "event": "suggestion", "segment": "9", "similarity": 88}
{"at": "2027-01-04T09:14:20Z", "event": "edit", "segment": "9"}
{"at": "2027-01-04T09:14:42Z", "event": "confirm", "segment": "9"}
{"at": "2027-01-04T09:14:44Z", "event": "leave"}
{"at": "2027-01-04T14:00:00Z", "event": "visit", "segment": "1"}
{"at": "2027-01-04T14:00:16Z", "event": "visit", "segment": "3"}
{"at": "2027-01-04T14:00:30Z", "event": "edit", "segment": "3"}
{"at": "2027-01-04T14:00:41Z", "event": "confirm", "segment": "3"}
{"at": "2027-01-04T14:00:43Z", "event": "visit", "segment": "8"}
{"at": "2027-01-04T14:01:02Z", "event": "leave"}
