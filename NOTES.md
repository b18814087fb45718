# Notes

## Open questions about the spec

- **What is a job?** Taken to be a process, its threads and its descendants, since renderers are
  often started by a script. A descendant that's named too is a job of its own.
- **A split of what?** Taken to be of the time that the named jobs get between them, and not of the
  whole machine.
- **Who states the margin?** The user may, and the report always does. It's 5% of the jobs' combined
  predicted share unless the user says otherwise.
- **Should it apply its suggestions?** Taken to be no. It prints commands.

## Rules that must always hold

1. No thread is predicted more than one processor.
2. The predicted shares never add up to more than the capacity available.
3. A suggestion never raises anyone's priority.
4. When a job's measured share is further from its prediction than the margin, I see the gap and get
   no advice.
5. Asking changes nothing on the machine.
