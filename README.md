# cropquestion

A library for a Go advice service. It chooses the next question to ask a farmer about a struggling crop, and ends with advice or a referral to a field officer.
