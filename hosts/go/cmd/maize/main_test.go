package main

import (
	"fmt"
	"os"
	"strings"
)

func play(keys string) {
	if err := converse(strings.NewReader(keys), os.Stdout); err != nil {
		fmt.Println("error:", err)
	}
}

func Example_advice() {
	play("5\n1\n1\n")
	// Output:
	// Answer 1 yes, 2 probably, 3 don't know, 4 probably not or 5 no.
	// Are there holes in the leaves?
	// Are the leaves rolled up in the morning?
	// Are small purple flowers growing by the stems?
	// Pull the striga before it seeds, and plant legumes next season. (90.8% sure)
	//   90.8% striga [holes: no] [rolled: yes] [flowers: yes]
	//   8.2% drought [holes: no] [rolled: yes]
}

func Example_referral() {
	play("3\n3\n3\n3\n")
	// Output:
	// Answer 1 yes, 2 probably, 3 don't know, 4 probably not or 5 no.
	// Are there holes in the leaves?
	// Are the leaves rolled up in the morning?
	// Are the leaves turning yellow?
	// Are small purple flowers growing by the stems?
	// Please see a field officer: the question limit was reached.
}

func Example_wrongKeyAndHangingUp() {
	play("maybe\n")
	// Output:
	// Answer 1 yes, 2 probably, 3 don't know, 4 probably not or 5 no.
	// Are there holes in the leaves?
	// Answer 1 yes, 2 probably, 3 don't know, 4 probably not or 5 no.
	// error: the conversation ended without an answer
}
