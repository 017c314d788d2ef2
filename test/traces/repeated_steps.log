[tool-version] Z3 4.12.2
[mk-var] #1 0
[mk-app] #2 f #1
[mk-app] #3 next #1
[mk-app] #4 f #3
[mk-app] #5 pattern #2
[mk-quant] #6 A 1 #5 #4
[mk-app] #7 a
[mk-app] #8 i
[mk-app] #9 select #7 #8
[attach-enode] #7 0
[attach-enode] #8 0
[attach-enode] #9 0
[mk-app] #10 j
[mk-app] #11 select #7 #10
[attach-enode] #10 0
[attach-enode] #11 0
[mk-app] #12 p
[attach-enode] #12 0
[push] 0
[assign] #12 decision axiom
[inst-discovered] theory-solving 0x1 array#1 ; #9
[instance] 0x1
[end-of-instance]
[inst-discovered] theory-solving 0x2 array#1 ; #11
[instance] 0x2
[end-of-instance]
[inst-discovered] theory-solving 0x3 arith# ;
[instance] 0x3
[end-of-instance]
[inst-discovered] MBQI 0x4 #6 #11
[instance] 0x4 ; 1
[end-of-instance]
[conflict] #1
[pop] 1 1
[push] 0
[assign] (not #12) decision axiom
[inst-discovered] theory-solving 0x5 array#1 ; #9
[instance] 0x5
[end-of-instance]
[inst-discovered] theory-solving 0x6 array#2 ; #11
[instance] 0x6
[end-of-instance]
[inst-discovered] theory-solving 0x7 arith# ;
[instance] 0x7
[end-of-instance]
[inst-discovered] MBQI 0x8 #6 #11
[instance] 0x8 ; 1
[end-of-instance]
