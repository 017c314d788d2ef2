[tool-version] Z3 4.12.2
[mk-app] #1 true
[mk-app] #2 false
[mk-var] #3 0
[mk-app] #4 valid #3
[mk-app] #5 pattern #4
[mk-app] #6 parent #3
[mk-app] #7 depth #6
[mk-app] #8 positive #7
[mk-quant] #9 valid_parent 1 #5 #8
[mk-app] #10 depth #3
[mk-app] #11 pattern #10
[mk-quant] #12 depth_valid 1 #11 #4
[mk-app] #13 key #3
[mk-app] #14 pattern #13
[mk-app] #15 positive #13
[mk-quant] #16 key_positive 1 #14 #15
[mk-app] #17 node
[attach-enode] #17 0
[mk-app] #18 valid #17
[attach-enode] #18 0
[mk-app] #19 red #17
[attach-enode] #19 0
[mk-app] #20 leaf #17
[attach-enode] #20 0
[mk-app] #21 n0
[attach-enode] #21 0
[mk-app] #22 key #21
[attach-enode] #22 0
[mk-app] #23 n1
[attach-enode] #23 0
[mk-app] #24 key #23
[attach-enode] #24 0
[mk-app] #25 n2
[attach-enode] #25 0
[mk-app] #26 key #25
[attach-enode] #26 0
[mk-app] #27 n3
[attach-enode] #27 0
[mk-app] #28 key #27
[attach-enode] #28 0
[mk-app] #29 n4
[attach-enode] #29 0
[mk-app] #30 key #29
[attach-enode] #30 0
[mk-app] #31 n5
[attach-enode] #31 0
[mk-app] #32 key #31
[attach-enode] #32 0
[mk-app] #33 n6
[attach-enode] #33 0
[mk-app] #34 key #33
[attach-enode] #34 0
[mk-app] #35 n7
[attach-enode] #35 0
[mk-app] #36 key #35
[attach-enode] #36 0
[mk-app] #37 n8
[attach-enode] #37 0
[mk-app] #38 key #37
[attach-enode] #38 0
[mk-app] #39 n9
[attach-enode] #39 0
[mk-app] #40 key #39
[attach-enode] #40 0
[mk-app] #41 n10
[attach-enode] #41 0
[mk-app] #42 key #41
[attach-enode] #42 0
[mk-app] #43 n11
[attach-enode] #43 0
[mk-app] #44 key #43
[attach-enode] #44 0
[mk-app] #45 n12
[attach-enode] #45 0
[mk-app] #46 key #45
[attach-enode] #46 0
[mk-app] #47 n13
[attach-enode] #47 0
[mk-app] #48 key #47
[attach-enode] #48 0
[mk-app] #49 n14
[attach-enode] #49 0
[mk-app] #50 key #49
[attach-enode] #50 0
[mk-app] #51 n15
[attach-enode] #51 0
[mk-app] #52 key #51
[attach-enode] #52 0
[new-match] 0x55d028 #16 #14 #21 ; #22
[mk-app] #53 positive #22
[instance] 0x55d028 ; 1
[attach-enode] #53 1
[end-of-instance]
[new-match] 0x55d050 #16 #14 #23 ; #24
[mk-app] #54 positive #24
[instance] 0x55d050 ; 1
[attach-enode] #54 1
[end-of-instance]
[new-match] 0x55d078 #16 #14 #25 ; #26
[mk-app] #55 positive #26
[instance] 0x55d078 ; 1
[attach-enode] #55 1
[end-of-instance]
[new-match] 0x55d0a0 #16 #14 #27 ; #28
[mk-app] #56 positive #28
[instance] 0x55d0a0 ; 1
[attach-enode] #56 1
[end-of-instance]
[new-match] 0x55d0c8 #16 #14 #29 ; #30
[mk-app] #57 positive #30
[instance] 0x55d0c8 ; 1
[attach-enode] #57 1
[end-of-instance]
[new-match] 0x55d0f0 #16 #14 #31 ; #32
[mk-app] #58 positive #32
[instance] 0x55d0f0 ; 1
[attach-enode] #58 1
[end-of-instance]
[new-match] 0x55d118 #16 #14 #33 ; #34
[mk-app] #59 positive #34
[instance] 0x55d118 ; 1
[attach-enode] #59 1
[end-of-instance]
[new-match] 0x55d140 #16 #14 #35 ; #36
[mk-app] #60 positive #36
[instance] 0x55d140 ; 1
[attach-enode] #60 1
[end-of-instance]
[new-match] 0x55d168 #16 #14 #37 ; #38
[mk-app] #61 positive #38
[instance] 0x55d168 ; 1
[attach-enode] #61 1
[end-of-instance]
[new-match] 0x55d190 #16 #14 #39 ; #40
[mk-app] #62 positive #40
[instance] 0x55d190 ; 1
[attach-enode] #62 1
[end-of-instance]
[new-match] 0x55d1b8 #16 #14 #41 ; #42
[mk-app] #63 positive #42
[instance] 0x55d1b8 ; 1
[attach-enode] #63 1
[end-of-instance]
[new-match] 0x55d1e0 #16 #14 #43 ; #44
[mk-app] #64 positive #44
[instance] 0x55d1e0 ; 1
[attach-enode] #64 1
[end-of-instance]
[new-match] 0x55d208 #16 #14 #45 ; #46
[mk-app] #65 positive #46
[instance] 0x55d208 ; 1
[attach-enode] #65 1
[end-of-instance]
[new-match] 0x55d230 #16 #14 #47 ; #48
[mk-app] #66 positive #48
[instance] 0x55d230 ; 1
[attach-enode] #66 1
[end-of-instance]
[new-match] 0x55d258 #16 #14 #49 ; #50
[mk-app] #67 positive #50
[instance] 0x55d258 ; 1
[attach-enode] #67 1
[end-of-instance]
[new-match] 0x55d280 #16 #14 #51 ; #52
[mk-app] #68 positive #52
[instance] 0x55d280 ; 1
[attach-enode] #68 1
[end-of-instance]
[push] 0
[assign] #19 decision axiom
[new-match] 0x55d2a8 #9 #5 #17 ; #18
[mk-app] #69 parent #17
[mk-app] #70 depth #69
[mk-app] #71 positive #70
[instance] 0x55d2a8 ; 1
[attach-enode] #69 1
[attach-enode] #70 1
[attach-enode] #71 1
[end-of-instance]
[new-match] 0x55d2d0 #12 #11 #69 ; #70
[mk-app] #72 valid #69
[instance] 0x55d2d0 ; 2
[attach-enode] #72 2
[end-of-instance]
[new-match] 0x55d2f8 #9 #5 #69 ; #72
[mk-app] #73 parent #69
[mk-app] #74 depth #73
[mk-app] #75 positive #74
[instance] 0x55d2f8 ; 3
[attach-enode] #73 3
[attach-enode] #74 3
[attach-enode] #75 3
[end-of-instance]
[new-match] 0x55d320 #12 #11 #73 ; #74
[mk-app] #76 valid #73
[instance] 0x55d320 ; 4
[attach-enode] #76 4
[end-of-instance]
[new-match] 0x55d348 #9 #5 #73 ; #76
[mk-app] #77 parent #73
[mk-app] #78 depth #77
[mk-app] #79 positive #78
[instance] 0x55d348 ; 5
[attach-enode] #77 5
[attach-enode] #78 5
[attach-enode] #79 5
[end-of-instance]
[new-match] 0x55d370 #12 #11 #77 ; #78
[mk-app] #80 valid #77
[instance] 0x55d370 ; 6
[attach-enode] #80 6
[end-of-instance]
[new-match] 0x55d398 #9 #5 #77 ; #80
[mk-app] #81 parent #77
[mk-app] #82 depth #81
[mk-app] #83 positive #82
[instance] 0x55d398 ; 7
[attach-enode] #81 7
[attach-enode] #82 7
[attach-enode] #83 7
[end-of-instance]
[new-match] 0x55d3c0 #12 #11 #81 ; #82
[mk-app] #84 valid #81
[instance] 0x55d3c0 ; 8
[attach-enode] #84 8
[end-of-instance]
[new-match] 0x55d3e8 #9 #5 #81 ; #84
[mk-app] #85 parent #81
[mk-app] #86 depth #85
[mk-app] #87 positive #86
[instance] 0x55d3e8 ; 9
[attach-enode] #85 9
[attach-enode] #86 9
[attach-enode] #87 9
[end-of-instance]
[new-match] 0x55d410 #12 #11 #85 ; #86
[mk-app] #88 valid #85
[instance] 0x55d410 ; 10
[attach-enode] #88 10
[end-of-instance]
[conflict] (not #19)
[pop] 1 1
[push] 0
[assign] (not #20) decision axiom
[new-match] 0x55d438 #9 #5 #17 ; #18
[mk-app] #69 parent #17
[mk-app] #70 depth #69
[mk-app] #71 positive #70
[instance] 0x55d438 ; 1
[attach-enode] #69 1
[attach-enode] #70 1
[attach-enode] #71 1
[end-of-instance]
[new-match] 0x55d460 #12 #11 #69 ; #70
[mk-app] #72 valid #69
[instance] 0x55d460 ; 2
[attach-enode] #72 2
[end-of-instance]
[new-match] 0x55d488 #9 #5 #69 ; #72
[mk-app] #73 parent #69
[mk-app] #74 depth #73
[mk-app] #75 positive #74
[instance] 0x55d488 ; 3
[attach-enode] #73 3
[attach-enode] #74 3
[attach-enode] #75 3
[end-of-instance]
[new-match] 0x55d4b0 #12 #11 #73 ; #74
[mk-app] #76 valid #73
[instance] 0x55d4b0 ; 4
[attach-enode] #76 4
[end-of-instance]
[new-match] 0x55d4d8 #9 #5 #73 ; #76
[mk-app] #77 parent #73
[mk-app] #78 depth #77
[mk-app] #79 positive #78
[instance] 0x55d4d8 ; 5
[attach-enode] #77 5
[attach-enode] #78 5
[attach-enode] #79 5
[end-of-instance]
[new-match] 0x55d500 #12 #11 #77 ; #78
[mk-app] #80 valid #77
[instance] 0x55d500 ; 6
[attach-enode] #80 6
[end-of-instance]
[new-match] 0x55d528 #9 #5 #77 ; #80
[mk-app] #81 parent #77
[mk-app] #82 depth #81
[mk-app] #83 positive #82
[instance] 0x55d528 ; 7
[attach-enode] #81 7
[attach-enode] #82 7
[attach-enode] #83 7
[end-of-instance]
[new-match] 0x55d550 #12 #11 #81 ; #82
[mk-app] #84 valid #81
[instance] 0x55d550 ; 8
[attach-enode] #84 8
[end-of-instance]
[new-match] 0x55d578 #9 #5 #81 ; #84
[mk-app] #85 parent #81
[mk-app] #86 depth #85
[mk-app] #87 positive #86
[instance] 0x55d578 ; 9
[attach-enode] #85 9
[attach-enode] #86 9
[attach-enode] #87 9
[end-of-instance]
[new-match] 0x55d5a0 #12 #11 #85 ; #86
[mk-app] #88 valid #85
[instance] 0x55d5a0 ; 10
[attach-enode] #88 10
[end-of-instance]
[new-match] 0x55d5c8 #9 #5 #85 ; #88
[mk-app] #89 parent #85
[mk-app] #90 depth #89
[mk-app] #91 positive #90
[instance] 0x55d5c8 ; 11
[attach-enode] #89 11
[attach-enode] #90 11
[attach-enode] #91 11
[end-of-instance]
[new-match] 0x55d5f0 #12 #11 #89 ; #90
[mk-app] #92 valid #89
[instance] 0x55d5f0 ; 12
[attach-enode] #92 12
[end-of-instance]
