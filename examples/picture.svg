<svg xmlns="http://www.w3.org/2000/svg" width="1048" height="659" viewBox="0 0 1048 659" font-family="Helvetica, Arial, sans-serif" fill="#2f3742">
<rect width="1048" height="659" fill="white"/>
<g transform="translate(28 28)">
<g id="branches" stroke-width="2" stroke-linejoin="round">
<path d="M678 64C712 64 729 11 763 11H847V77H763C729 77 712 112 678 112Z" fill="#e6e2d7" stroke="#e6e2d7"><title>Human: 2 in + 1 duplication − 0 losses = 3 out</title></path>
<path d="M678 64C712 64 729 99 763 99H847V165H763C729 165 712 112 678 112Z" fill="#e6e2d7" stroke="#e6e2d7"><title>Mouse: 2 in + 1 duplication − 0 losses = 3 out</title></path>
<path d="M501 143C544 143 566 64 609 64H678V112H609C566 112 544 191 501 191Z" fill="#e6e2d7" stroke="#e6e2d7"><title>Mammals: 2 in + 0 duplications − 0 losses = 2 out</title></path>
<path d="M682 222C719 222 738 187 775 187H847V235H775C738 235 719 270 682 270Z" fill="#e6e2d7" stroke="#e6e2d7"><title>Chicken: 2 in + 0 duplications − 1 loss = 1 out</title></path>
<path d="M682 222C719 222 738 257 775 257H847V305H775C738 305 719 270 682 270Z" fill="#e6e2d7" stroke="#e6e2d7"><title>Anole: 2 in + 0 duplications − 0 losses = 2 out</title></path>
<path d="M501 143C544 143 566 222 609 222H682V270H609C566 270 544 191 501 191Z" fill="#e6e2d7" stroke="#e6e2d7"><title>Reptiles: 2 in + 0 duplications − 0 losses = 2 out</title></path>
<path d="M318 235C364 235 389 143 435 143H501V191H435C389 191 364 283 318 283Z" fill="#e6e2d7" stroke="#e6e2d7"><title>Amniotes: 2 in + 0 duplications − 0 losses = 2 out</title></path>
<path d="M318 235C364 235 389 327 435 327H847V375H435C389 375 364 283 318 283Z" fill="#e6e2d7" stroke="#e6e2d7"><title>Frog: 2 in + 0 duplications − 1 loss = 1 out</title></path>
<path d="M118 343C169 343 195 235 246 235H318V283H246C195 283 169 391 118 391Z" fill="#e6e2d7" stroke="#e6e2d7"><title>Tetrapods: 2 in + 0 duplications − 0 losses = 2 out</title></path>
<path d="M444 442C530 442 575 398 661 398H847V464H661C575 464 530 508 444 508Z" fill="#e6e2d7" stroke="#e6e2d7"><title>Zebrafish: 3 in + 0 duplications − 1 loss = 2 out</title></path>
<path d="M444 442C530 442 575 486 661 486H847V552H661C575 552 530 508 444 508Z" fill="#e6e2d7" stroke="#e6e2d7"><title>Medaka: 3 in + 0 duplications − 1 loss = 2 out</title></path>
<path d="M118 343C169 343 195 442 246 442H444V508H246C195 508 169 391 118 391Z" fill="#e6e2d7" stroke="#e6e2d7"><title>Teleosts: 2 in + 1 duplication − 0 losses = 3 out</title></path>
<path d="M0 343H118V391H0Z" fill="#e6e2d7" stroke="#e6e2d7"><title>Bony vertebrates: 1 in + 1 duplication − 0 losses = 2 out</title></path>
</g>
<g id="lines" fill="none" stroke-linejoin="round" stroke-linecap="round">
<path d="M444 457C530 457 575 501 661 501H675" stroke="#b0458c" stroke-width="1.2" stroke-dasharray="2 4" opacity="0.7"/>
<path d="M318 250C364 250 389 342 435 342H449" stroke="#0072b2" stroke-width="1.2" stroke-dasharray="2 4" opacity="0.7"/>
<path d="M682 255C719 255 738 220 775 220H789" stroke="#d55e00" stroke-width="1.2" stroke-dasharray="2 4" opacity="0.7"/>
<path d="M444 493C530 493 575 449 661 449H675" stroke="#d55e00" stroke-width="1.2" stroke-dasharray="2 4" opacity="0.7"/>
<path d="M4 367H52" stroke="#2f3742" stroke-width="2"/>
<path d="M798 35V26H833" stroke="#0072b2" stroke-width="2"/>
<path d="M798 35V44H833" stroke="#0072b2" stroke-width="2"/>
<path d="M678 79C712 79 729 35 763 35H798" stroke="#0072b2" stroke-width="2"/>
<path d="M678 79C712 79 729 114 763 114H833" stroke="#0072b2" stroke-width="2"/>
<path d="M682 237C719 237 738 202 775 202H833" stroke="#0072b2" stroke-width="2"/>
<path d="M682 237C719 237 738 272 775 272H833" stroke="#0072b2" stroke-width="2"/>
<path d="M501 158C544 158 566 79 609 79H678" stroke="#0072b2" stroke-width="2"/>
<path d="M501 158C544 158 566 237 609 237H682" stroke="#0072b2" stroke-width="2"/>
<path d="M444 475C530 475 575 431 661 431H833" stroke="#008060" stroke-width="2"/>
<path d="M444 475C530 475 575 519 661 519H833" stroke="#008060" stroke-width="2"/>
<path d="M444 457C530 457 575 413 661 413H833" stroke="#b0458c" stroke-width="2"/>
<path d="M338 466V475H444" stroke="#008060" stroke-width="2"/>
<path d="M338 466V457H444" stroke="#b0458c" stroke-width="2"/>
<path d="M318 250C364 250 389 158 435 158H501" stroke="#0072b2" stroke-width="2"/>
<path d="M118 358C169 358 195 250 246 250H318" stroke="#0072b2" stroke-width="2"/>
<path d="M118 358C169 358 195 466 246 466H338" stroke="#0072b2" stroke-width="2"/>
<path d="M798 141V132H833" stroke="#d55e00" stroke-width="2"/>
<path d="M798 141V150H833" stroke="#d55e00" stroke-width="2"/>
<path d="M678 97C712 97 729 62 763 62H833" stroke="#d55e00" stroke-width="2"/>
<path d="M678 97C712 97 729 141 763 141H798" stroke="#d55e00" stroke-width="2"/>
<path d="M682 255C719 255 738 290 775 290H833" stroke="#d55e00" stroke-width="2"/>
<path d="M501 176C544 176 566 97 609 97H678" stroke="#d55e00" stroke-width="2"/>
<path d="M501 176C544 176 566 255 609 255H682" stroke="#d55e00" stroke-width="2"/>
<path d="M318 268C364 268 389 176 435 176H501" stroke="#d55e00" stroke-width="2"/>
<path d="M318 268C364 268 389 360 435 360H833" stroke="#d55e00" stroke-width="2"/>
<path d="M444 493C530 493 575 537 661 537H833" stroke="#d55e00" stroke-width="2"/>
<path d="M118 376C169 376 195 268 246 268H318" stroke="#d55e00" stroke-width="2"/>
<path d="M118 376C169 376 195 493 246 493H444" stroke="#d55e00" stroke-width="2"/>
<path d="M52 367V358H118" stroke="#0072b2" stroke-width="2"/>
<path d="M52 367V376H118" stroke="#d55e00" stroke-width="2"/>
</g>
<g id="events">
<g class="origin" transform="translate(4 367)" fill="#2f3742" stroke="#2f3742"><path d="M-3-6L7 0L-3 6Z"/></g>
<g class="gene" transform="translate(833 26)" fill="#0072b2" stroke="#0072b2"><circle r="4"/></g>
<g class="gene" transform="translate(833 44)" fill="#0072b2" stroke="#0072b2"><circle r="4"/></g>
<g class="duplication" transform="translate(798 35)" fill="#0072b2" stroke="#0072b2"><rect x="-5" y="-5" width="10" height="10"/></g>
<g class="gene" transform="translate(833 114)" fill="#0072b2" stroke="#0072b2"><circle r="4"/></g>
<g class="speciation" transform="translate(678 79)" fill="#0072b2" stroke="#0072b2"><circle r="3.5" fill="white" stroke-width="1.6"/></g>
<g class="gene" transform="translate(833 202)" fill="#0072b2" stroke="#0072b2"><circle r="4"/></g>
<g class="gene" transform="translate(833 272)" fill="#0072b2" stroke="#0072b2"><circle r="4"/></g>
<g class="speciation" transform="translate(682 237)" fill="#0072b2" stroke="#0072b2"><circle r="3.5" fill="white" stroke-width="1.6"/></g>
<g class="speciation" transform="translate(501 158)" fill="#0072b2" stroke="#0072b2"><circle r="3.5" fill="white" stroke-width="1.6"/></g>
<g class="gene" transform="translate(833 431)" fill="#008060" stroke="#008060"><circle r="4"/></g>
<g class="gene" transform="translate(833 519)" fill="#008060" stroke="#008060"><circle r="4"/></g>
<g class="speciation" transform="translate(444 475)" fill="#008060" stroke="#008060"><circle r="3.5" fill="white" stroke-width="1.6"/></g>
<g class="gene" transform="translate(833 413)" fill="#b0458c" stroke="#b0458c"><circle r="4"/></g>
<g class="loss" transform="translate(675 501)" fill="#b0458c" stroke="#b0458c"><path d="M-4-4L4 4M-4 4L4-4" stroke-width="2.2" stroke-linecap="round"/></g>
<g class="speciation" transform="translate(444 457)" fill="#b0458c" stroke="#b0458c"><circle r="3.5" fill="white" stroke-width="1.6"/></g>
<g class="duplication" transform="translate(338 466)" fill="#0072b2" stroke="#0072b2"><rect x="-5" y="-5" width="10" height="10"/></g>
<g class="loss" transform="translate(449 342)" fill="#0072b2" stroke="#0072b2"><path d="M-4-4L4 4M-4 4L4-4" stroke-width="2.2" stroke-linecap="round"/></g>
<g class="speciation" transform="translate(318 250)" fill="#0072b2" stroke="#0072b2"><circle r="3.5" fill="white" stroke-width="1.6"/></g>
<g class="speciation" transform="translate(118 358)" fill="#0072b2" stroke="#0072b2"><circle r="3.5" fill="white" stroke-width="1.6"/></g>
<g class="gene" transform="translate(833 62)" fill="#d55e00" stroke="#d55e00"><circle r="4"/></g>
<g class="gene" transform="translate(833 132)" fill="#d55e00" stroke="#d55e00"><circle r="4"/></g>
<g class="gene" transform="translate(833 150)" fill="#d55e00" stroke="#d55e00"><circle r="4"/></g>
<g class="duplication" transform="translate(798 141)" fill="#d55e00" stroke="#d55e00"><rect x="-5" y="-5" width="10" height="10"/></g>
<g class="speciation" transform="translate(678 97)" fill="#d55e00" stroke="#d55e00"><circle r="3.5" fill="white" stroke-width="1.6"/></g>
<g class="gene" transform="translate(833 290)" fill="#d55e00" stroke="#d55e00"><circle r="4"/></g>
<g class="loss" transform="translate(789 220)" fill="#d55e00" stroke="#d55e00"><path d="M-4-4L4 4M-4 4L4-4" stroke-width="2.2" stroke-linecap="round"/></g>
<g class="speciation" transform="translate(682 255)" fill="#d55e00" stroke="#d55e00"><circle r="3.5" fill="white" stroke-width="1.6"/></g>
<g class="speciation" transform="translate(501 176)" fill="#d55e00" stroke="#d55e00"><circle r="3.5" fill="white" stroke-width="1.6"/></g>
<g class="gene" transform="translate(833 360)" fill="#d55e00" stroke="#d55e00"><circle r="4"/></g>
<g class="speciation" transform="translate(318 268)" fill="#d55e00" stroke="#d55e00"><circle r="3.5" fill="white" stroke-width="1.6"/></g>
<g class="gene" transform="translate(833 537)" fill="#d55e00" stroke="#d55e00"><circle r="4"/></g>
<g class="loss" transform="translate(675 449)" fill="#d55e00" stroke="#d55e00"><path d="M-4-4L4 4M-4 4L4-4" stroke-width="2.2" stroke-linecap="round"/></g>
<g class="speciation" transform="translate(444 493)" fill="#d55e00" stroke="#d55e00"><circle r="3.5" fill="white" stroke-width="1.6"/></g>
<g class="speciation" transform="translate(118 376)" fill="#d55e00" stroke="#d55e00"><circle r="3.5" fill="white" stroke-width="1.6"/></g>
<g class="duplication" transform="translate(52 367)" fill="#2f3742" stroke="#2f3742"><rect x="-5" y="-5" width="10" height="10"/></g>
</g>
<g id="gene-names" font-size="12">
<text x="857" y="30" fill="#0072b2">hsA1</text>
<text x="857" y="48" fill="#0072b2">hsA2</text>
<text x="857" y="118" fill="#0072b2">mmA</text>
<text x="857" y="206" fill="#0072b2">ggA</text>
<text x="857" y="276" fill="#0072b2">acA</text>
<text x="857" y="435" fill="#008060">drA1</text>
<text x="857" y="523" fill="#008060">olA1</text>
<text x="857" y="417" fill="#b0458c">drA2</text>
<text x="857" y="66" fill="#d55e00">hsB</text>
<text x="857" y="136" fill="#d55e00">mmB1</text>
<text x="857" y="154" fill="#d55e00">mmB2</text>
<text x="857" y="294" fill="#d55e00">acB</text>
<text x="857" y="364" fill="#d55e00">xtB</text>
<text x="857" y="541" fill="#d55e00">olB</text>
</g>
<g id="species-names">
<path d="M908 11V77" stroke="#c9c4b5" stroke-width="2"/>
<text x="918" y="48" font-size="14" font-weight="bold" font-style="italic">Human</text>
<path d="M908 99V165" stroke="#c9c4b5" stroke-width="2"/>
<text x="918" y="136" font-size="14" font-weight="bold" font-style="italic">Mouse</text>
<text x="643" y="57" font-size="12" text-anchor="middle" fill="#6f6a5b">Mammals</text>
<path d="M908 187V235" stroke="#c9c4b5" stroke-width="2"/>
<text x="918" y="215" font-size="14" font-weight="bold" font-style="italic">Chicken</text>
<path d="M908 257V305" stroke="#c9c4b5" stroke-width="2"/>
<text x="918" y="285" font-size="14" font-weight="bold" font-style="italic">Anole</text>
<text x="645" y="215" font-size="12" text-anchor="middle" fill="#6f6a5b">Reptiles</text>
<text x="468" y="136" font-size="12" text-anchor="middle" fill="#6f6a5b">Amniotes</text>
<path d="M908 327V375" stroke="#c9c4b5" stroke-width="2"/>
<text x="918" y="355" font-size="14" font-weight="bold" font-style="italic">Frog</text>
<text x="282" y="228" font-size="12" text-anchor="middle" fill="#6f6a5b">Tetrapods</text>
<path d="M908 398V464" stroke="#c9c4b5" stroke-width="2"/>
<text x="918" y="435" font-size="14" font-weight="bold" font-style="italic">Zebrafish</text>
<path d="M908 486V552" stroke="#c9c4b5" stroke-width="2"/>
<text x="918" y="523" font-size="14" font-weight="bold" font-style="italic">Medaka</text>
<text x="345" y="435" font-size="12" text-anchor="middle" fill="#6f6a5b">Teleosts</text>
<text x="59" y="336" font-size="12" text-anchor="middle" fill="#6f6a5b">Bony vertebrates</text>
</g>
<g id="legend">
<g class="origin" transform="translate(5 597)" fill="#2f3742" stroke="#2f3742"><path d="M-3-6L7 0L-3 6Z"/></g>
<text x="20" y="601" font-size="13">first copy</text>
<g class="duplication" transform="translate(109 597)" fill="#2f3742" stroke="#2f3742"><rect x="-5" y="-5" width="10" height="10"/></g>
<text x="124" y="601" font-size="13">4 duplications</text>
<g class="loss" transform="translate(241 597)" fill="#2f3742" stroke="#2f3742"><path d="M-4-4L4 4M-4 4L4-4" stroke-width="2.2" stroke-linecap="round"/></g>
<text x="256" y="601" font-size="13">4 losses</text>
<g class="speciation" transform="translate(335 597)" fill="#2f3742" stroke="#2f3742"><circle r="3.5" fill="white" stroke-width="1.6"/></g>
<text x="350" y="601" font-size="13">13 speciations</text>
<g class="gene" transform="translate(471 597)" fill="#2f3742" stroke="#2f3742"><circle r="4"/></g>
<text x="486" y="601" font-size="13">14 sampled genes</text>
</g>
</g>
</svg>
