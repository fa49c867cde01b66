// The tabs that take the score apart.
import widgets/tabs
import ../focus { Topic }
import ./days_panel { DaysPanel }
import ./fair_panel { FairPanel }
import ./leaderboard { Leaderboard }
import ./mistakes_panel { MistakesPanel }
import ./seasons_panel { SeasonsPanel }
import ./worth_panel { WorthPanel }

pub view Study() {
  <section class="study panel">
    <tabs.Tabs
      id="topics"
      aria-label="Topics"
      items={Topic.all}
      selected={focus.topic}
      on.select={focus.show_topic(value)}
    >
      view label(topic) { {topic.label} }
    </tabs.Tabs>
    <tabs.Panel id="topics" class="topic">
      match focus.topic {
        :worth => <WorthPanel/>
        :mistakes => <MistakesPanel/>
        :seasons => <SeasonsPanel/>
        :days => <DaysPanel/>
        :leaderboard => <Leaderboard/>
        :fair_test => <FairPanel/>
      }
    </tabs.Panel>
  </section>
}
