<svg xmlns="http://www.w3.org/2000/svg" width="780" height="308" viewBox="0 0 780 308" font-family="Helvetica, Arial, sans-serif" fill="#2f3742">
<rect width="780" height="308" fill="white"/>
<g transform="translate(28 28)">
<g id="branches" stroke-width="2" stroke-linejoin="round">
<path d="M165 57C195 57 210 11 240 11H324V59H240C210 59 195 87 165 87Z" fill="#e6e2d7" stroke="#e6e2d7"><title>A: 1 in + 1 duplication − 0 losses = 2 out</title></path>
<path d="M165 57C195 57 210 94 240 94H282V124H240C210 124 195 87 165 87Z" fill="#e6e2d7" stroke="#e6e2d7"><title>X: 1 in + 0 duplications − 1 loss = 0 out</title></path>
<path d="M42 102C74 102 91 57 123 57H165V87H123C91 87 74 132 42 132Z" fill="#e6e2d7" stroke="#e6e2d7"><title>Y: 1 in + 0 duplications − 0 losses = 1 out</title></path>
<path d="M42 102C74 102 91 147 123 147H324V177H123C91 177 74 132 42 132Z" fill="#e6e2d7" stroke="#e6e2d7"><title>D: 1 in + 0 duplications − 0 losses = 1 out</title></path>
<path d="M0 102H42V132H0Z" fill="#e6e2d7" stroke="#e6e2d7"><title>Z: 1 in + 0 duplications − 0 losses = 1 out</title></path>
</g>
<g id="lines" fill="none" stroke-linejoin="round" stroke-linecap="round">
<path d="M165 72C195 72 210 109 240 109H254" stroke="#2f3742" stroke-width="1.2" stroke-dasharray="2 4" opacity="0.7"/>
<path d="M4 117H42" stroke="#2f3742" stroke-width="2"/>
<path d="M275 35V26H310" stroke="#2f3742" stroke-width="2"/>
<path d="M275 35V44H310" stroke="#2f3742" stroke-width="2"/>
<path d="M165 72C195 72 210 35 240 35H275" stroke="#2f3742" stroke-width="2"/>
<path d="M42 117C74 117 91 72 123 72H165" stroke="#2f3742" stroke-width="2"/>
<path d="M42 117C74 117 91 162 123 162H310" stroke="#2f3742" stroke-width="2"/>
</g>
<g id="events">
<g class="origin" transform="translate(4 117)" fill="#2f3742" stroke="#2f3742"><path d="M-3-6L7 0L-3 6Z"/></g>
<g class="gene" transform="translate(310 26)" fill="#2f3742" stroke="#2f3742"><circle r="4"/></g>
<g class="gene" transform="translate(310 44)" fill="#2f3742" stroke="#2f3742"><circle r="4"/></g>
<g class="duplication" transform="translate(275 35)" fill="#2f3742" stroke="#2f3742"><rect x="-5" y="-5" width="10" height="10"/></g>
<g class="gene" transform="translate(310 162)" fill="#2f3742" stroke="#2f3742"><circle r="4"/></g>
<g class="loss" transform="translate(254 109)" fill="#2f3742" stroke="#2f3742"><path d="M-4-4L4 4M-4 4L4-4" stroke-width="2.2" stroke-linecap="round"/></g>
<g class="speciation" transform="translate(165 72)" fill="#2f3742" stroke="#2f3742"><circle r="3.5" fill="white" stroke-width="1.6"/></g>
<g class="speciation" transform="translate(42 117)" fill="#2f3742" stroke="#2f3742"><circle r="5.5" fill="#ffe45c"/><path d="M-1.9-1.5C-1.9-4 1.9-4 1.9-1.6C1.9-.4 0-.4 0 1M0 3.1V3.2" fill="none" stroke="#2f3742" stroke-width="1.2" stroke-linecap="round"/></g>
</g>
<g id="gene-names" font-size="12">
<text x="334" y="30" fill="#2f3742">a1</text>
<text x="334" y="48" fill="#2f3742">a2</text>
<text x="334" y="166" fill="#2f3742">d</text>
</g>
<g id="species-names">
<path d="M359 11V59" stroke="#c9c4b5" stroke-width="2"/>
<text x="369" y="39" font-size="14" font-weight="bold" font-style="italic">A</text>
<text x="261" y="87" font-size="12" text-anchor="middle" fill="#6f6a5b">X</text>
<text x="144" y="50" font-size="12" text-anchor="middle" fill="#6f6a5b">Y</text>
<path d="M359 147V177" stroke="#c9c4b5" stroke-width="2"/>
<text x="369" y="166" font-size="14" font-weight="bold" font-style="italic">D</text>
<text x="21" y="95" font-size="12" text-anchor="middle" fill="#6f6a5b">Z</text>
</g>
<g id="legend">
<g class="origin" transform="translate(5 222)" fill="#2f3742" stroke="#2f3742"><path d="M-3-6L7 0L-3 6Z"/></g>
<text x="20" y="226" font-size="13">first copy</text>
<g class="duplication" transform="translate(109 222)" fill="#2f3742" stroke="#2f3742"><rect x="-5" y="-5" width="10" height="10"/></g>
<text x="124" y="226" font-size="13">1 duplication</text>
<g class="loss" transform="translate(233 222)" fill="#2f3742" stroke="#2f3742"><path d="M-4-4L4 4M-4 4L4-4" stroke-width="2.2" stroke-linecap="round"/></g>
<text x="248" y="226" font-size="13">1 loss</text>
<g class="speciation" transform="translate(311 222)" fill="#2f3742" stroke="#2f3742"><circle r="3.5" fill="white" stroke-width="1.6"/></g>
<text x="326" y="226" font-size="13">2 speciations</text>
<g class="gene" transform="translate(439 222)" fill="#2f3742" stroke="#2f3742"><circle r="4"/></g>
<text x="454" y="226" font-size="13">3 sampled genes</text>
<g class="duplication" transform="translate(5 246)" fill="#2f3742" stroke="#2f3742"><rect x="-5.5" y="-5.5" width="11" height="11" fill="#ffe45c"/><path d="M-1.9-1.5C-1.9-4 1.9-4 1.9-1.6C1.9-.4 0-.4 0 1M0 3.1V3.2" fill="none" stroke="#2f3742" stroke-width="1.2" stroke-linecap="round"/></g>
<g class="speciation" transform="translate(25 246)" fill="#2f3742" stroke="#2f3742"><circle r="5.5" fill="#ffe45c"/><path d="M-1.9-1.5C-1.9-4 1.9-4 1.9-1.6C1.9-.4 0-.4 0 1M0 3.1V3.2" fill="none" stroke="#2f3742" stroke-width="1.2" stroke-linecap="round"/></g>
<text x="40" y="250" font-size="13">1 guessed ancestor (0 duplications, 1 speciation): not in the gene file, but chosen to fit the species</text>
</g>
</g>
</svg>
