# Notes

## Rules that must always hold
1. I'm never left at a slower level past the point where the fastest, estimated pessimistically, could still finish.
2. If my deadline is predicted to be missed, I'm told at once.
3. A plan's periods and changeovers are whole ticks that fit the time left.
4. Finished work costs me nothing more.
5. I don't pay for speed that I don't need: the plan is the cheapest safe mix that does all the work.
6. A report that's refused changes nothing.
