<style>
html { background: #f7f0de; color: #2b2118; -webkit-text-size-adjust: 100% }
body { margin: 0; font: 1.125rem/1.55 Georgia, "Times New Roman", "Liberation Serif", serif }
main { max-width: 40rem; margin: 0 auto; padding: 2rem 1rem; overflow-wrap: break-word }
header, .age { text-align: center }
header p { margin: .25rem 0; font-style: italic }
h1, h2, .age { font-weight: normal; line-height: 1.25 }
h1 { font-size: 1.7rem; letter-spacing: .08em }
h2 { margin-top: 2.5rem; padding-bottom: .3rem; border-bottom: 1px solid; font-size: 1.3rem }
.age { margin-top: 3rem; font-size: 1.2rem; letter-spacing: .12em }
.marked { white-space: nowrap }
sup { line-height: 0 }
.note { margin: -.4rem 0 1.4rem 1.2rem; color: #5a4a3a; font-size: .95rem }
figure { margin: 1.75rem -.75rem }
img { display: block; width: 100%; height: auto }
</style>
