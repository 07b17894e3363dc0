package main

import (
	"fmt"
	"slices"

	crop "cropquestion"
)

// This stands for what a real service keeps in its database. The numbers are made up for the demo,
// and aren't agronomists' estimates.

var causes = []crop.Cause{
	{ID: "fall armyworm", Advice: "caterpillars", Prior: 30},
	{ID: "stem borer", Advice: "caterpillars", Prior: 15},
	{ID: "lack of nitrogen", Advice: "feed", Prior: 25},
	{ID: "drought", Advice: "mulch", Prior: 20},
	{ID: "striga", Advice: "weed", Prior: 10},
}

var adviceWording = map[string]string{
	"caterpillars": "Check each plant for caterpillars, and treat those that have them.",
	"feed":         "Top-dress with nitrogen while the soil is moist.",
	"mulch":        "Mulch between the rows, and water if you can.",
	"weed":         "Pull the striga before it seeds, and plant legumes next season.",
}

type sign struct {
	id       string
	wording  string
	effort   int
	afterYes string        // The sign that the farmer has to have seen first, if any.
	percents []crop.Chance // The chance of a yes under each cause, in order.
}

var signs = []sign{
	{"holes", "Are there holes in the leaves?", 1, "", []crop.Chance{95, 85, 5, 5, 5}},
	{"yellow", "Are the leaves turning yellow?", 1, "", []crop.Chance{10, 20, 95, 35, 70}},
	{"rolled", "Are the leaves rolled up in the morning?", 1, "", []crop.Chance{5, 10, 5, 92, 45}},
	{"droppings", "Are there droppings near the holes?", 2, "holes", []crop.Chance{90, 70, 5, 5, 5}},
	{"v-shape", "Is the yellow a V on the lowest leaves?", 2, "yellow", []crop.Chance{10, 10, 90, 10, 20}},
	{"flowers", "Are small purple flowers growing by the stems?", 3, "", []crop.Chance{2, 2, 3, 2, 90}},
}

func findSign(id string) (sign, error) {
	i := slices.IndexFunc(signs, func(s sign) bool { return s.id == id })
	if i < 0 {
		return sign{}, fmt.Errorf("no sign is called %s", id)
	}
	return signs[i], nil
}

func estimate(question, cause string) (crop.Chance, error) {
	s, err := findSign(question)
	if err != nil {
		return 0, err
	}
	column := slices.IndexFunc(causes, func(c crop.Cause) bool { return c.ID == cause })
	return s.percents[column] * crop.Percent, nil
}

func loadGuide() (*crop.Guide, error) {
	var questions []crop.Question
	for _, s := range signs {
		question := crop.Question{ID: s.id, Effort: s.effort}
		if s.afterYes != "" {
			question.Prerequisite = &crop.Reply{Question: s.afterYes, Answer: crop.Yes}
		}
		questions = append(questions, question)
	}

	policy := crop.Policy{QuestionLimit: 4, RequiredConfidence: 80 * crop.Percent, AmpleConfidence: 98 * crop.Percent}
	return crop.Load(causes, questions, policy, estimate)
}
