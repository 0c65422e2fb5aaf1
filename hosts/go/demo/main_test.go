package main

func Example() {
	main()
	// Output:
	// 2027-03-01: Ada is hired as an engineer
	//   request #0 contract, 2027-03-01 to 2027-03-03
	//   request #1 build laptop, 2027-03-03 to 2027-03-12, after [0]
	//   request #2 ship laptop, 2027-03-13 to 2027-03-16, after [1]
	//   request #3 code access, 2027-03-17 to 2027-03-18
	// 2027-03-16: her laptop has shipped
	// 2027-03-16: her start slips to the day before the Easter break
	//   reverse #0 contract: void the contract by 2027-03-16
	//   request #4 contract, 2027-03-22 to 2027-03-24, after [0]
	//   reschedule #3 code access, 2027-03-23 to 2027-03-24
	// 2027-03-17: she'll be a designer instead
	//   cancel #3 code access
	//   reverse #2 ship laptop: send a courier by 2027-03-21
	//   request #5 build laptop, 2027-03-19 to 2027-04-02, after [4]
	//   request #6 ship laptop, 2027-04-02 to 2027-04-05, after [2 5]
	//   reschedule #4 contract, 2027-03-17 to 2027-03-19
	//   2027-03-24 will be missed by 12 days, because of:
	//     #4 contract (requested), 2027-03-17 to 2027-03-19
	//     #5 build laptop (requested), 2027-03-19 to 2027-04-02
	//     #6 ship laptop (requested), 2027-04-02 to 2027-04-05
	// 2027-03-18: code access was granted anyway
	//   reverse #3 code access: revoke access by 2027-03-18
	//   2027-03-24 will be missed by 12 days, because of:
	//     #4 contract (requested), 2027-03-17 to 2027-03-19
	//     #5 build laptop (requested), 2027-03-19 to 2027-04-02
	//     #6 ship laptop (requested), 2027-04-02 to 2027-04-05
	// 2027-03-21: the first laptop is back
	//   reverse #1 build laptop: wipe and restock by 2027-03-23
	//   2027-03-24 will be missed by 12 days, because of:
	//     #5 build laptop (requested), 2027-03-19 to 2027-04-02
	//     #6 ship laptop (requested), 2027-04-02 to 2027-04-05
	// 2027-03-22: her start slips by two weeks
	//   reverse #4 contract: void the contract by 2027-03-22
	//   request #7 contract, 2027-04-05 to 2027-04-07, after [4]
	// 2027-03-23: she signs before the last contract is voided
	//   someone must check that reversing #4 doesn't take away #7 contract
}
