// Maize holds one conversation about a struggling maize crop, in the terminal.
package main

import (
	"bufio"
	"cmp"
	"errors"
	"fmt"
	"io"
	"os"
	"strings"

	crop "cropquestion"
)

const help = "Answer 1 yes, 2 probably, 3 don't know, 4 probably not or 5 no."

var keys = map[string]crop.Answer{
	"1": crop.Yes, "2": crop.Probably, "3": crop.DontKnow, "4": crop.ProbablyNot, "5": crop.No,
}

var errHungUp = errors.New("the conversation ended without an answer")

func main() {
	if err := converse(os.Stdin, os.Stdout); err != nil {
		fmt.Fprintln(os.Stderr, err)
		os.Exit(1)
	}
}

func converse(in io.Reader, out io.Writer) error {
	guide, err := loadGuide()
	if err != nil {
		return err
	}

	fmt.Fprintln(out, help)
	lines := bufio.NewScanner(in)
	var replies []crop.Reply
	for {
		assessment, err := guide.Assess(replies)
		if err != nil {
			return err
		}

		switch step := assessment.Step.(type) {
		case crop.Ask:
			answer, err := ask(lines, out, step.Question)
			if err != nil {
				return err
			}
			replies = append(replies, crop.Reply{Question: step.Question, Answer: answer})
		case crop.Advise:
			fmt.Fprintf(out, "%s (%.1f%% sure)\n", adviceWording[step.Advice], 100*step.Confidence)
			explain(out, assessment.Ranking)
			return nil
		case crop.Refer:
			fmt.Fprintf(out, "Please see a field officer: %s.\n", step.Reason)
			return nil
		}
	}
}

func ask(lines *bufio.Scanner, out io.Writer, question string) (crop.Answer, error) {
	s, err := findSign(question)
	if err != nil {
		return "", err
	}

	fmt.Fprintln(out, s.wording)
	for lines.Scan() {
		if answer, ok := keys[strings.TrimSpace(lines.Text())]; ok {
			return answer, nil
		}
		fmt.Fprintln(out, help)
	}
	return "", cmp.Or(lines.Err(), errHungUp)
}

func explain(out io.Writer, ranking []crop.RankedCause) {
	const worthMentioning = 0.05
	for _, cause := range ranking {
		if cause.Probability < worthMentioning {
			break
		}
		fmt.Fprintf(out, "  %.1f%% %s", 100*cause.Probability, cause.ID)
		for _, reply := range cause.FavoredBy {
			fmt.Fprintf(out, " [%s: %s]", reply.Question, reply.Answer)
		}
		fmt.Fprintln(out)
	}
}
