# Notes

## Open questions about the spec
- **Which law decides a loss?** The spec says that a step uses the parent's status on the child's
  birth date. We work that status out from the rule in force on the day of each naturalization or
  renunciation, so a later law neither restores nor removes it. The other reading would judge the
  parent's whole past by the rule at the child's birth.
- **Which day counts for an adoption?** The spec says "each step" uses the child's birth date, so an
  adoption does too, for both the rule and the parent's status. Many real laws use the day of the
  adoption. Here that day only decides whether the child was young enough.
- **Can two undetermined lines make a sure claim?** If one line holds for the early dates of a range
  and another for the late ones, each is undetermined, and so is the screening as a whole.

## What must always hold
1. Each step is judged by the rule in force on the child's birth date, and by the parent's status on
   that day. What the parent did afterward never takes a claim away.
2. I'm never told that a line holds, or that it's broken, if an uncertain date could make that
   wrong. And a date that can't change the outcome never leaves me without an answer.
3. One broken line never cancels another that holds, and no line of my ancestry is left out.
4. A broken line shows where it breaks, and why.
5. I'm told of every document that a live line still lacks. A missing document never breaks a line.
6. No other client sees or changes my family, and only an adviser changes the rules.
