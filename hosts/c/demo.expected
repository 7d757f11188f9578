The first host runs at 3 GHz.
0.916 s  host ffffffff3e14820b  rtc asked for fffffffffffff530, sees fffffffffffff530
1.104 s  host ffffffff5fd00121  x86 asked for fffffffef0cc8281, sees fffffffef0cc8281
1.302 s  host ffffffff8333e8db  arm asked for ffffffffff338840, sees ffffffffff338840
1.831 s  host ffffffffe1ca061a  rtc asked for 0000000000006a60, sees 0000000000006a60
2.208 s  host 000000002540be42  x86 asked for ffffffff8ec04d02, sees ffffffff8ec04d02
2.604 s  host 000000006c088deb  arm asked for 0000000000b10080, sees 0000000000b10080
2.747 s  host 00000000857f8a2a  rtc asked for 000000000000df90, sees 000000000000df90
3.313 s  host 00000000eab17b63  x86 asked for 000000002cb41783, sees 000000002cb41783
3.662 s  host 0000000129350e39  rtc asked for 00000000000154c0, sees 00000000000154c0
3.906 s  host 0000000154dd32fb  arm asked for 00000000022e78c0, sees 00000000022e78c0
4.156 s  host 0000000181914a7b  arm is paused at 000000000277b6c0
4.417 s  host 00000001b0223884  x86 asked for 00000000caa7e204, sees 00000000caa7e204
4.578 s  host 00000001ccea9248  rtc asked for 000000000001c9f0, sees 000000000001c9f0
5.493 s  host 0000000270a01657  rtc asked for 0000000000023f20, sees 0000000000023f20
5.521 s  host 000000027592f5a6  x86 asked for 00000001689bac85, sees 00000001689bac85
The second host runs at 25 MHz.
0.000 s  host fffffffffd050f80  arm resumes at 000000000277b6c0
1.052 s  host fffffffffe966604  arm asked for 0000000003abf100, sees 0000000003abf100
2.354 s  host 0000000000871a97  arm asked for 0000000005296940, sees 0000000005296940
2.354 s  host 0000000000871a97  arm sets its counter to 0000000004047140
4.656 s  host 0000000003f5476a  arm asked for 0000000006a6e180, sees 0000000006a6e180
