proposal,choice,votes
park,yes,3
park,no,2
buses,yes,3
buses,no,3
fees,yes,3
fees,no,3
fees,abstain,1
