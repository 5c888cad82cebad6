// The finished dictionary, and the controls that only the screen has.
import icons { Icon }

import ../rules/book { Article, Book, Example, book_of }
import ../rules/dictionary { usual_title }
import ../state/work
import ../story/guide { about_ties, guide_to }
import ../story/headings { Heading, heading_of, undeclared_note }
import ../story/names { dotted }

// `on.follow` gets the ids of an example's two entries.
pub view BookScreen(on.close, on.follow: (Int, Int)) {
  live book = book_of(work.untitled)
  live headings = @book.sections.map(section => heading_of(section, @book.alphabet))

  // A browser writes this in the paper's margin, and names a PDF by it.
  <title>{work.dictionary.shown_title()}</title>
  <main id="book" tabindex="-1">
    <div class="row controls">
      <button on.click={on.close()}><Icon name={icons.arrow_left}/>"Back to our work"</button>
      <label class="title">
        "Title"
        <input
          class="word"
          spellcheck="false"
          placeholder={usual_title}
          value={work.dictionary.title}
          on.focus={work.begin_title()}
          on.input={work.retitle(value)}
        />
      </label>
      <button class="primary" on.click={Window.print()}><Icon name={icons.printer}/>"Print"</button>
    </div>
    if work.is_on_trial {
      <p class="alert notice" role="status">
        "What you're trying is left out. This book has only what has been agreed."
      </p>
    }
    if not @headings.is_empty() { <Jumps headings={@headings}/> }
    <article class="book word">
      <h2>{work.dictionary.shown_title()}</h2>
      <HowToFind book={@book} on.follow={on.follow((value.first.entry.id, value.second.entry.id))}/>
      <Entries book={@book} headings={@headings}/>
    </article>
  </main>
}

view Jumps(headings: [Heading]) {
  <nav class="jumps" aria-label="Headings">
    for at, heading in headings key at {
      <button
        class="ghost word"
        class.undeclared={heading.is_undeclared}
        aria-label="Go to {heading.text()}"
        on.click={
          Window.scroll_to("heading-{at}")
          Window.focus("heading-{at}")
        }
      >
        {heading.name}
      </button>
    }
  </nav>
}

view HowToFind(book: Book, on.follow: Example) {
  live guide = guide_to(book)

  <section class="guide">
    <h3>"How to find a word"</h3>
    for at, paragraph in @guide.opening key at { <p>{paragraph}</p> }
    <p>{about_ties}</p>
    <ol>
      for tie_break in @guide.tie_breaks {
        <li>
          {tie_break.rule}
          if book.examples.first_where(it => it.pass == tie_break.pass) is some(example) {
            " For example, "
            <button class="link example" on.click={on.follow(example)}>
              <Pair example={example}/>
            </button>
            <span class="on-paper"><Pair example={example}/></span>
            "."
          }
        </li>
      }
    </ol>
    <p>{@guide.closing}</p>
  </section>
}

view Pair(example: Example) {
  <span class="whole"><Headword article={example.first}/></span>
  " comes before "
  <span class="whole"><Headword article={example.second}/></span>
}

view Entries(book: Book, headings: [Heading]) {
  if book.sections.is_empty() { <p class="no-words">"This dictionary has no words yet."</p> }
  <div class="entries">
    for at, section in book.sections key at {
      heading = headings.get(at) else continue
      <section>
        // Not every browser heeds `break-after: avoid`, so a heading shares a box with an entry.
        <div class="lead">
          <h3 id="heading-{at}" tabindex="-1">
            <bdi>{heading.name}</bdi>
            if heading.is_undeclared { <small>", {undeclared_note}"</small> }
          </h3>
          <EntryLine article={section.articles[0]}/>
        </div>
        for article in section.articles[1..] key article.entry.id { <EntryLine article={article}/> }
      </section>
    }
  </div>
}

view EntryLine(article: Article) {
  <p class="entry">
    <Headword article={article}/>
    if article.shows_letters { " (" <bdi>{dotted(article.reading.pieces)}</bdi> ")" }
    " {article.entry.meaning}"
  </p>
}

view Headword(article: Article) {
  <bdi class="spelling">{article.entry.spelling}</bdi>
  if article.number is some(number) { <sub>"{number}"</sub> }
}
