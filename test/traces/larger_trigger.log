[tool-version] Z3 4.12.2
[mk-app] #1 true
[mk-var] #2 0
[mk-app] #3 x
[attach-enode] #3 0
[mk-var] #4 1
[mk-app] #5 z
[mk-app] #6 top #5
[mk-app] #7 valid #2 #6
[mk-app] #8 seen #2 #4
[mk-app] #9 next #2
[mk-app] #10 valid #9 #6
[mk-app] #11 pattern #7 #8
[mk-quant] #12 step 2 #11 #10
[mk-app] #13 valid #3 #6
[attach-enode] #5 0
[attach-enode] #6 0
[attach-enode] #13 0
[mk-app] #14 seen #3 #5
[attach-enode] #14 0
[mk-app] #15 next #3
[mk-app] #16 valid #15 #6
[mk-app] #17 c #5 #5 #5
[mk-app] #18 seen #15 #17
[new-match] 0x1 #12 #11 #3 #5 ; #13 #14
[instance] 0x1 ; 1
[attach-enode] #15 0
[attach-enode] #16 0
[attach-enode] #17 0
[attach-enode] #18 0
[end-of-instance]
[mk-app] #19 next #15
[mk-app] #20 valid #19 #6
[mk-app] #21 seen #19 #5
[new-match] 0x2 #12 #11 #15 #17 ; #16 #18
[instance] 0x2 ; 1
[attach-enode] #19 0
[attach-enode] #20 0
[attach-enode] #21 0
[end-of-instance]
[mk-app] #22 next #19
[mk-app] #23 valid #22 #6
[mk-app] #24 seen #22 #17
[new-match] 0x3 #12 #11 #19 #5 ; #20 #21
[instance] 0x3 ; 1
[attach-enode] #22 0
[attach-enode] #23 0
[attach-enode] #24 0
[end-of-instance]
[mk-app] #25 next #22
[mk-app] #26 valid #25 #6
[mk-app] #27 seen #25 #5
[new-match] 0x4 #12 #11 #22 #17 ; #23 #24
[instance] 0x4 ; 1
[attach-enode] #25 0
[attach-enode] #26 0
[attach-enode] #27 0
[end-of-instance]
[mk-app] #28 next #25
[mk-app] #29 valid #28 #6
[mk-app] #30 seen #28 #17
[new-match] 0x5 #12 #11 #25 #5 ; #26 #27
[instance] 0x5 ; 1
[attach-enode] #28 0
[attach-enode] #29 0
[attach-enode] #30 0
[end-of-instance]
[mk-app] #31 next #28
[mk-app] #32 valid #31 #6
[mk-app] #33 seen #31 #5
[new-match] 0x6 #12 #11 #28 #17 ; #29 #30
[instance] 0x6 ; 1
[attach-enode] #31 0
[attach-enode] #32 0
[attach-enode] #33 0
[end-of-instance]
