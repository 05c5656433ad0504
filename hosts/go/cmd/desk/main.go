// Desk is a small caller of the router. It reads one event from each line of its input, and prints
// the orders. A line may also ask for a branch's jobs. Its van drives round branches 1 to 4, and a
// reader may be passed over twice.
package main

import (
	"bufio"
	"errors"
	"fmt"
	"io"
	"log"
	"os"
	"strconv"
	"strings"

	"holdrouter"
)

var errUsage = errors.New("expected one of: request REQUEST TITLE PICKUP, scan COPY TITLE BRANCH [HOME], " +
	"suspend REQUEST [END], resume REQUEST, pickup REQUEST BRANCH, cancel REQUEST, fill REQUEST COPY, " +
	"missing COPY, lent COPY, day DAY PULL VAN SHELF, jobs BRANCH")

func main() {
	log.SetFlags(0)
	if err := run(os.Stdin, os.Stdout); err != nil {
		log.Fatal(err)
	}
}

func run(input io.Reader, output io.Writer) error {
	router, err := holdrouter.New([]holdrouter.Branch{1, 2, 3, 4}, 2)
	if err != nil {
		return err
	}
	defer router.Close()

	// A bufio.Scanner would hand over half a line before it reported a failed read.
	lines := bufio.NewReader(input)
	for number, isLast := 1, false; !isLast; number++ {
		line, err := lines.ReadString('\n')
		isLast = err == io.EOF
		if err != nil && !isLast {
			return fmt.Errorf("line %d: %w", number, err)
		}
		event, _, _ := strings.Cut(line, "#")
		words := strings.Fields(event)
		if len(words) == 0 {
			continue
		}
		replies, err := answer(router, words[0], words[1:])
		if err != nil {
			return fmt.Errorf("line %d: %w", number, err)
		}
		text := fmt.Sprintln(strings.Join(words, " "))
		for _, reply := range replies {
			text += fmt.Sprintln("  ->", reply)
		}
		if _, err := io.WriteString(output, text); err != nil {
			return fmt.Errorf("line %d: %w", number, err)
		}
	}
	return nil
}

// answer carries out a line, and returns what to print below it.
func answer(router *holdrouter.Router, event string, args []string) ([]string, error) {
	var ids []int64
	for _, arg := range args {
		id, err := strconv.ParseInt(arg, 10, 64)
		if err != nil {
			return nil, err
		}
		ids = append(ids, id)
	}

	switch {
	case event == "day" && len(ids) == 4:
		orders, expired, err := router.BeginDay(holdrouter.Day(ids[0]), holdrouter.Allowances{Pull: ids[1], Van: ids[2], HoldShelf: ids[3]})
		replies := describe(orders)
		for _, request := range expired {
			replies = append(replies, fmt.Sprintf("request %d has expired", request))
		}
		return replies, err
	case event == "jobs" && len(ids) == 1:
		jobs, err := router.Jobs(holdrouter.Branch(ids[0]))
		var replies []string
		for _, job := range jobs {
			replies = append(replies, fmt.Sprintf("%v, title %d, day %d", job.Order, job.Title, job.Day))
		}
		return replies, err
	}
	orders, err := report(router, event, ids)
	return describe(orders), err
}

func describe(orders []holdrouter.Order) []string {
	var replies []string
	for _, order := range orders {
		replies = append(replies, order.String())
	}
	return replies
}

func report(router *holdrouter.Router, event string, ids []int64) ([]holdrouter.Order, error) {
	switch {
	case event == "request" && len(ids) == 3:
		return router.Request(holdrouter.Request(ids[0]), holdrouter.Title(ids[1]), holdrouter.Branch(ids[2]))
	case event == "scan" && (len(ids) == 3 || len(ids) == 4):
		var home *holdrouter.Branch
		if len(ids) == 4 {
			home = (*holdrouter.Branch)(&ids[3])
		}
		return router.Scan(holdrouter.Book(ids[0]), holdrouter.Title(ids[1]), holdrouter.Branch(ids[2]), home)
	case event == "suspend" && len(ids) == 1:
		return router.Suspend(holdrouter.Request(ids[0]))
	case event == "suspend" && len(ids) == 2:
		return router.SuspendUntil(holdrouter.Request(ids[0]), holdrouter.Day(ids[1]))
	case event == "resume" && len(ids) == 1:
		return router.Resume(holdrouter.Request(ids[0]))
	case event == "pickup" && len(ids) == 2:
		return router.ChangePickup(holdrouter.Request(ids[0]), holdrouter.Branch(ids[1]))
	case event == "cancel" && len(ids) == 1:
		return router.Cancel(holdrouter.Request(ids[0]))
	case event == "fill" && len(ids) == 2:
		return router.Fill(holdrouter.Request(ids[0]), holdrouter.Book(ids[1]))
	case (event == "missing" || event == "lent") && len(ids) == 1:
		return router.RemoveBook(holdrouter.Book(ids[0]))
	}
	return nil, errUsage
}
