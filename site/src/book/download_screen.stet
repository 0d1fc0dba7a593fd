// A way out for a book whose mixtures take too long. So nothing here, or in the layout, may read
// `store.history`.
import ../layout { Layout }
import ./backups { BackupButtons }

pub view DownloadScreen() at "/download" in Layout {
  <title>"Download · What Is in This Barrel"</title>
  <header>
    <hgroup>
      <h1>"Download the book"</h1>
      <p>"This screen doesn't work out the mixtures, so it opens however slow they are."</p>
    </hgroup>
    <BackupButtons/>
  </header>
}
