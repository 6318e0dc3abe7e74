// The fields that the forms for pairs and for jobs share.
import editing { Draft }
import ../../share/languages { Language, Languages }
import ../../src/clients { ListedClient }

pub view ClientSelect(clients: List<ListedClient>, edit id: Draft<Text>) {
  <div>
    <label>
      "Client"
      <select value={edit @id} required>
        <option value="">"Choose a client"</option>
        for client in clients { <option value={client.id}>{client.name}</option> }
      </select>
    </label>
  </div>
}

pub view LanguageSelects(edit languages: Draft<Languages>) {
  <LanguageSelect label="From" language={edit @languages.source}/>
  <LanguageSelect label="Into" language={edit @languages.target}/>
}

view LanguageSelect(label: Str, edit language: Draft<Language>) {
  <div>
    <label>
      {label}
      <select value={edit @language} required>
        for choice in Language.all { <option value={choice.name}>{choice.label}</option> }
      </select>
    </label>
  </div>
}
