<?xml version="1.0" encoding="UTF-8"?>
<OAI-PMH xmlns="http://www.openarchives.org/OAI/2.0/"
  xmlns:oai_dc="http://www.openarchives.org/OAI/2.0/oai_dc/" xmlns:dc="http://purl.org/dc/elements/1.1/">
  <responseDate>2027-01-08T07:00:00Z</responseDate>
  <request verb="ListRecords" metadataPrefix="oai_dc" from="2026-07-05" until="2027-01-07">https://jimma.example/oai</request>
  <ListRecords>
    <record>
      <header><identifier>oai:jimma:1</identifier><datestamp>2026-09-14</datestamp></header>
      <metadata>
        <oai_dc:dc>
          <dc:title>Shade trees and coffee yield</dc:title>
          <dc:creator>Hanna Tesfaye</dc:creator>
          <dc:language>en</dc:language>
        </oai_dc:dc>
      </metadata>
    </record>
    <record>
      <header status="deleted"><identifier>oai:jimma:2</identifier><datestamp>2026-10-01</datestamp></header>
    </record>
  </ListRecords>
</OAI-PMH>
